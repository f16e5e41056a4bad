# Notes

## Open questions
There are none.

## Rules that must always hold
1. A limit state becomes a halt only after fifteen seconds pass with the limit unresolved, and the halt begins at exactly that instant. Every rebuilt halt follows a limit state.
2. No limit state or halt that the tape shows is missed.
3. A halt never ends on a quote with no price, and always ends on the first one with a price once five minutes have passed.
4. An instrument's states never overlap, and they're ordered by start time.
5. The same tape always gives the same timeline, whatever order instruments are reviewed in.
6. A damaged file is refused, with its line, and so is one that stops in the middle of a line. No timeline skips a record.
7. Files open only if every time in them fits a clock, and all those times count the same way. A tape with no time in it clashes with nothing.
8. A tape with no `end` line is never shown or reported without the warning: in the list, on the session page and with the report.
9. No halt is hidden. Every rebuilt halt and every published one is in the session's rows exactly once, and the page, the report and the instrument's comparison give it the same verdict.
10. Two different halts are never called a match.
11. A rebuilt halt with no partner is a discrepancy, unless a halt of another kind excuses it by README.md's rules. An excused halt never counts as agreed, and never takes the place of a pair of limit halts.
12. A tolerance never clears a halt with no partner, or a difference larger than itself. Raising it never adds a discrepancy.
13. No symbol or reason in the report begins as a formula does, or has a control character other than a tab.

## Other rules

### Reading the files
- A tape with no instruments is refused, and so is a line over 1 MiB, even a comment. Such a line is refused for its length, even if it also has no ending.
- The published file is read first, so if both files are damaged, it's the one that's named.
- The two files' clocks are compared once both have been read, so any other damage in either is reported first, including a tape that mixes the clocks. A line on the other clock is refused for that, even if it's also out of order.
- Any kind of space ends a reason's first word, including a tab or a no-break space.

### Limit states and halts
- An instrument's first state starts at its first quote. Until it has a band, it trades normally.
- A limit state is resolved whether it's the quote or the band that moves. There's no straddle state. Outside a halt, a quote with neither a bid nor an ask is at neither limit, so it resolves one too.
- A quote stands until the next, even from the day before, so a new band can put it at a limit.
- A quote at exactly fifteen seconds is too late to resolve a limit state, since the halt begins at that instant.
- Records with the same time apply in the tape's order. So a state can last no time at all, and leaving a limit for no time still restarts the fifteen seconds.
- A jump from one limit to the other starts a new limit state.
- A crossed quote that's at both limits continues a limit state on either side, and otherwise begins limit up. There's one count of fifteen seconds, for the state's side. So after ten seconds at both limits and ten more at just the lower one, there's no halt.
- A limit state halts with no further record of its own, if the tape runs that far, even after the market's close. The last state is shown as open.
- Bands that arrive during a halt count at the reopening, which can go straight into a limit state.
- Published halts change no timeline, so the fifteen seconds run even during a halt of another kind.
- A halt's cause is the quote or the band that began its limit state. When a band causes a transition, the quote shown is the one that was standing.

### Pairs and their verdicts
- Of published halts that start as near to a rebuilt one, one with the same end wins, then the latest to end, and then the first to start. The file's order decides only between two with the same times, where the earlier line wins. Of rebuilt halts that are as near, one with the same end wins, and then the earlier.
- A halt that's published twice has a second row, which is a discrepancy if it's for a limit and starts by the tape's end. So is a limit halt from before the tape begins.
- The tolerance changes no timeline and no pairing. So the nearer of two published starts is paired even if only the other halt is within it. And a published start that's rounded up past the tape's end reads "After the tape", which leaves its rebuilt halt with no partner.
- Ends agree if they're at most the tolerance apart. An open rebuilt halt agrees with an empty published end, or one that's after the tape's end once the tolerance is added. A rebuilt halt that ended never agrees with an empty end.

### Excused halts
- A halt is in force from its start up to, but not including, its end.
- In choosing among halts that can excuse a rebuilt one, an empty end is the latest. One that can't excuse is passed over, and those that aren't chosen keep their own rows.
- When one published halt excuses several rebuilt ones, the later ones have no published halt in the tables or the report, though their panels give its times. They don't take another halt instead.

### The session's rows and the report
- The rows are ordered by start (the rebuilt one, if any), then by the symbol's bytes, then rebuilt halts first, then by published line.
- Symbols in the two files have to match exactly. Rows are ordered, and symbols matched, by what the files have, so two symbols can read the same in the report.
- The report's control characters are U+0000 to U+001F and U+007F to U+009F. Marks that change the direction of text are passed on.
- The report's counts go to standard error after its last row. If either write fails, even to a pipe that was closed early, the exit code is 1.

### The screen
- The search ignores case and accents, and a whole symbol ranks first. It doesn't take a straight apostrophe for a curly one, or "ss" for "ß".
- Published symbols that the tape lacks are counted below the list of instruments, and as many are named as fit on the line.
- Without published halts the session has no rows. Its page says that none were given, and its counts are 0.
- The session page opens afresh at each Tab, on its first discrepancy. If `a` hides the selected row, the next discrepancy is selected, or else the last.
- Esc returns to the session page from an instrument that was opened there, even from its timeline. `/` leaves both for a new search.
- Tables show the time of day, and round lengths down. The panel below them is exact, and adds the UTC date to a time of 24 hours or more. A quote, a band or a compared halt's end has its date only if that differs from the start's. Only a pair's panel has differences.
- The screen masks control characters, but puts no apostrophe before a symbol or a reason.
