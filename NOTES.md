# Notes

## Open questions
SPEC.md leaves these open. Each has the answer that the program uses today.
- **How close must a published halt be to match?** To the nanosecond. Any difference is shown with its size, for the analyst to judge.
- **Does the analyst need every published symbol that the tape lacks?** Only the first few fit on the screen, and their halts aren't shown. If the published file covers more instruments than the tape, a misspelled symbol can hide among them.
- **Should a tape that mixes the two clocks be refused?** It isn't, since only its end is checked against the published halts. So one time from 1970 makes the whole tape count that way, and a published file that counts from midnight is the one that's refused.

## Rules that must always hold
1. A limit state becomes a halt only after fifteen seconds pass with the limit unresolved, and the halt begins at exactly that instant.
2. No limit state or halt that the tape shows is missed.
3. Every rebuilt halt follows a limit state.
4. An instrument's states never overlap, and they're ordered by start time.
5. The same tape always gives the same timeline, whatever order I review instruments in.
6. The comparison hides no halt, rebuilt or published, and never calls two different halts a match.
7. A damaged file is refused, with its line. I'm never shown a timeline that skipped a record.
8. A file that stops in the middle of a line never opens, and a tape with no `end` line is never shown without the warning in the list.
9. Halts on one clock are never compared with a tape on the other.
10. A halt never ends on a quote with no price, and always ends on the first one with a price once five minutes have passed.

## Other rules
- Limit up is a bid at or above the upper band. Limit down is an ask at or below the lower band. It's resolved when that stops being true, whether the quote or the band moved. There's no straddle state, and no special rule near the close.
- A quote at exactly fifteen seconds is too late to resolve a limit state, since the halt begins at that instant.
- An instrument's first state starts at its first quote. Until it has a band, it trades normally.
- Records with the same time apply in the tape's order. So a state can last no time at all, and leaving a limit for no time still restarts the fifteen seconds.
- Outside a halt, a quote with neither a bid nor an ask is at neither limit, so it resolves a limit state.
- A jump from one limit to the other starts a new limit state.
- A crossed quote that's at both limits continues a limit state on either side, and otherwise begins limit up. There's one count of fifteen seconds, for the state's side. So after ten seconds at both limits and ten more at just the lower one, there's no halt.
- A limit state halts with no further record of its own, if the tape runs that far. The last state is shown as open.
- Bands that arrive during a halt count at the reopening, which can go straight into a limit state.
- A halt's cause is the quote or the band that began its limit state. When a band causes a transition, the quote shown is the one that was standing.
- A rebuilt and a published limit halt are paired if they overlap, and each has the nearest start to the other. Of published halts that are as near, one with the same end wins, then the latest to end, and then the first to start, so the file's order doesn't matter. Of rebuilt ones, it's one with the same end, and then the earlier. Any that's left over is a discrepancy, even one that was published twice, or that's from before the tape begins.
- A published halt that starts after the tape ends, on the same clock, isn't a discrepancy, and nor is a published end after it, if the rebuilt halt is still open.
- Any kind of space ends a reason's first word, including a tab or a no-break space.
- Symbols in the two files have to match exactly. Published symbols that the tape lacks are counted below the list of instruments, and as many are named as fit on the line.
- The search ignores case and accents, and a whole symbol ranks first.
- Tables show the time of day, and round lengths down. The panel below them is exact, and adds the UTC date to a time of 24 hours or more. A quote, a band or a compared halt's end has its date only if that differs from the start's.
- The clocks are compared once both files have been read, so any other damage in either is reported first.
- A tape with no instruments is refused, and so is a line over 1 MiB, even a comment. Such a line is refused for its length, even if it also has no ending.
