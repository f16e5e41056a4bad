# Notes

## Open questions
Each has the answer that the program uses today.
- **Should a halt with an empty end excuse a rebuilt one that trading resumed inside?** It does, if it began in that halt's limit state. So a news halt from 09:30:10 with no end excuses a halt rebuilt from 09:30:16 to 10:00:00, even if quotes resume at 09:30:50 and are limit down from 09:31:40. The exit code is 0. With the end 09:30:40, it's flagged.
- **Should the report also guard against a formula after a semicolon or a tab?** It doesn't, so a reason of `a;=1+1` is written just so. A spreadsheet that's set to split cells there, and not at commas, could run it.

## Rules that must always hold
1. A limit state becomes a halt only after fifteen seconds pass with the limit unresolved, and the halt begins at exactly that instant.
2. No limit state or halt that the tape shows is missed.
3. Every rebuilt halt follows a limit state.
4. An instrument's states never overlap, and they're ordered by start time.
5. The same tape always gives the same timeline, whatever order I review instruments in.
6. The comparison hides no halt, rebuilt or published, and never calls two different halts a match.
7. A damaged file is refused, with its line. I'm never shown a timeline that skipped a record.
8. A file that stops in the middle of a line never opens, and a tape with no `end` line is never shown or reported without the warning: in the list, on the session page and with the report.
9. Halts on one clock are never compared with a tape on the other, and a tape that mixes the two never opens.
10. A halt never ends on a quote with no price, and always ends on the first one with a price once five minutes have passed.
11. Every rebuilt halt and every published one is in the session's rows exactly once, and the page, the report and the instrument's comparison give it the same verdict.
12. A tolerance never excuses a halt with no partner, or a difference larger than itself. Raising it never adds a discrepancy.
13. A rebuilt halt with no partner is a discrepancy unless a halt of another kind excuses it by README.md's rules.
14. "Already halted" never counts as agreed, and never takes the place of a pair of limit halts.
15. A file with a time that fits neither clock never opens.
16. No symbol or reason in the report begins as a formula does, or has a control character other than a tab.

## Other rules
- Limit up is a bid at or above the upper band. Limit down is an ask at or below the lower band. It's resolved when that stops being true, whether the quote or the band moved. There's no straddle state, and no special rule near the close.
- A quote at exactly fifteen seconds is too late to resolve a limit state, since the halt begins at that instant.
- An instrument's first state starts at its first quote. Until it has a band, it trades normally.
- Records with the same time apply in the tape's order. So a state can last no time at all, and leaving a limit for no time still restarts the fifteen seconds.
- Outside a halt, a quote with neither a bid nor an ask is at neither limit, so it resolves a limit state.
- A jump from one limit to the other starts a new limit state.
- A crossed quote that's at both limits continues a limit state on either side, and otherwise begins limit up. There's one count of fifteen seconds, for the state's side. So after ten seconds at both limits and ten more at just the lower one, there's no halt.
- A limit state halts with no further record of its own, if the tape runs that far. The last state is shown as open.
- Bands that arrive during a halt count at the reopening, which can go straight into a limit state.
- A quote stands until the next, however old it is, so a new band can put it at a limit.
- Published halts change no timeline, so the fifteen seconds run even during a halt of another kind.
- A halt's cause is the quote or the band that began its limit state. When a band causes a transition, the quote shown is the one that was standing.
- A rebuilt and a published limit halt are paired if they overlap, and each has the nearest start to the other. Of published halts that are as near, one with the same end wins, then the latest to end, and then the first to start, so the file's order doesn't matter. Of rebuilt ones, it's one with the same end, and then the earlier. Any that's left over is a discrepancy, even one that was published twice, or that's from before the tape begins, unless it's "Already halted".
- A halt is in force from its start up to, but not including, its end. A rebuilt halt and the one that excuses it share a row, which has no differences in the panel or gaps in the report.
- Of several halts that can excuse a rebuilt one, it's the one that began last, then the one that ends last (an empty end is latest), then the one on the earlier line. One that can't is passed over, and the others keep their own rows.
- When one published halt excuses several rebuilt ones, only the first lists it. The later ones have no published halt in the tables or the report, though their panels give its times. They don't take another halt instead.
- A published halt that starts after the tape ends, on the same clock, isn't a discrepancy, and nor is a published end after it, if the rebuilt halt is still open.
- The tolerance changes no timeline and no pairing, and "Matches" and "Matches so far" are exact at any tolerance. Any other pair reads "Start differs" if its starts are more than the tolerance apart, or else "Within tolerance" if its ends agree, or else "End differs".
- Since the tolerance doesn't help to pair halts, the nearer of two published starts is paired even if only the other halt is within it. And a published start that's rounded up past the tape's end reads "After the tape", which leaves its rebuilt halt with no partner.
- Ends agree if they're at most the tolerance apart. An open rebuilt halt agrees with an empty published end, or one that's after the tape's end once the tolerance is added. A rebuilt halt that ended never agrees with an empty end.
- The session's rows are ordered by start (the rebuilt one, if any), then by the symbol's bytes, then rebuilt halts first, then by published line.
- Without published halts the session has no rows. The page says that none were given, and its counts are 0.
- The session page opens afresh at each Tab, on its first discrepancy. If `a` hides the selected row, the next discrepancy is selected, or else the last.
- Esc returns to the session page from an instrument that was opened there, even from its timeline. `/` leaves both for a new search.
- The report's control characters are U+0000 to U+001F and U+007F to U+009F. Marks that change the direction of text are passed on. Rows are ordered, and symbols matched, by what the files have, so two symbols can read the same in the report.
- The report's counts go to standard error after its last row. If either write fails, even to a pipe that was closed early, the exit code is 1.
- Any kind of space ends a reason's first word, including a tab or a no-break space.
- Symbols in the two files have to match exactly. Published symbols that the tape lacks are counted below the list of instruments, and as many are named as fit on the line. Each of their halts is a session row, "Not on the tape", whatever its reason.
- The search ignores case and accents, and a whole symbol ranks first.
- Tables show the time of day, and round lengths down. The panel below them is exact, and adds the UTC date to a time of 24 hours or more. A quote, a band or a compared halt's end has its date only if that differs from the start's.
- The two files' clocks are compared once both have been read, so any other damage in either is reported first, including a tape that mixes the clocks. A line on the other clock is refused for that, even if it's also out of order.
- The published file is read first, so if both files are damaged, as when both are in microseconds, it's the one that's named.
- A line of only spaces isn't blank, so it's refused.
- A tape with no instruments is refused, and so is a line over 1 MiB, even a comment. Such a line is refused for its length, even if it also has no ending.
