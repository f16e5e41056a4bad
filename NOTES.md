# Notes

## Open questions
SPEC.md leaves these open. Each has the answer that the program uses today.
- **When does a halt end?** A tape has only bands and quotes, and the published halts mustn't feed the rebuild that they check. So a halt ends at the instrument's first quote five minutes or more after it began, as the US Limit Up-Limit Down plan suggests.
- **What is a limit state?** Limit up is a bid at or above the upper band. Limit down is an ask at or below the lower band. It's resolved when that stops being true, whether the quote or the band moved. There's no straddle state, and no special rule near the close.
- **Does a quote at exactly fifteen seconds resolve it?** No. The halt begins at that instant, so the quote is too late.
- **How close must a published halt be to match?** To the nanosecond. Any difference is shown with its size, for the analyst to judge.

## Rules that must always hold
1. A limit state becomes a halt only after fifteen seconds pass with the limit unresolved, and the halt begins at exactly that instant.
2. No limit state or halt that the tape shows is missed.
3. Every rebuilt halt follows a limit state.
4. An instrument's states never overlap, and they're ordered by start time.
5. The same tape always gives the same timeline, whatever order I review instruments in.
6. The comparison hides no halt, rebuilt or published, and never calls two different halts a match.
7. A damaged file is refused, with its line. I'm never shown a timeline that skipped a record.
