# Reviews

## 2027-01-07, at b39be52
**No bug was found.**

### What was tried
- 6,000 generated sessions, with times on and a nanosecond off each limit, against a separate model written from SPEC.md, TICKET.md and NOTES.md. Every report and exit code agreed, and all eleven verdicts came up.
- Odd files: other line endings, byte-order marks, comments with quotes or a carriage return, odd numbers, times up to 2^63 - 1, and files that were doubled, swapped, linked, piped, or replaced while the screen was open. Also a full disk and a closed output.
- The screen in a real terminal: 200 random runs of keys at five sizes, each typed slowly and in one burst, with no panic and no difference. Also searches in six scripts, control characters in a name, long symbols and large prices.
- Size: 20 million quotes loaded in 9 s, and a market-wide halt over 500,000 instruments was reported in 2.4 s. A search of that many names takes about 0.3 s a letter.

### For the owner to decide
The program does as the ticket, README.md or NOTES.md says in each of these, but each could hurt an analyst. The worst is first. Unless it says otherwise, each is `--report` on this tape, whose one rebuilt halt runs from 09:30:16 to 10:00:00.

    instrument,ACME,Acme Industries
    band,34200000000000,ACME,95,105
    quote,34201000000000,ACME,105,105.04
    quote,36000000000000,ACME,101,101.04
    end,57600000000000

1. **Should a reason that isn't recognized excuse a halt?** Published as `ACME,34216000000000,34516000000000,LULD Pause`, the halt reads "End differs" by 1,484 s, with exit code 3. With `LULD-Pause` it reads "Already halted", with no gaps and exit code 0. `LULD: x`, `LUDS`, `M` and `Volatility Trading Pause` excuse it too. So a file that words its limit halts another way can pass with none of them checked.
2. **Should a halt with no end still excuse others once quotes have resumed?** Add `quote,50000000000000,ACME,94,95` and `quote,50400000000000,ACME,100,101` before the end line, which make a second halt at 13:53:35. With `ACME,34210000000000,36000000000000,T1`, that's "Not published", with exit code 3. With the end left empty, it's "Already halted", with exit code 0, and its row in the report has no published time, reason or line to show why.
3. **Should an "Already halted" halt outlast the published one?** It still runs for five minutes or more, and hides any limit state in that time. Publish `ACME,34210000000000,34240000000000,T1`, which ends at 09:30:40. Add `quote,34250000000000,ACME,100,101` and `quote,34300000000000,ACME,94,95` after the first quote. ACME is then limit down from 09:31:40 to 10:00:00 with no published halt, yet the one row is "Already halted", with exit code 0. If the exchange rightly publishes `ACME,34315000000000,36000000000000,LULD`, that reads "Start differs" by 99 s.
4. **Should exit code 0 be given when limit halts went unchecked?** It's 0 in each of these cases:
   - A published LULD halt is for `acme`, not `ACME`, and the tape shows no halt then. It reads "Not on the tape".
   - The published file is the next day's, and the tape has no halt. Its halts read "After the tape".
   - The tape has no band for ACME, and no halt is published. There's no row and no warning.
   - The published file is cut at a line's end, and loses a halt that would read "Not rebuilt".
5. **Should a report be safe to open in a spreadsheet?** A published reason of `=1+1` is written just so, which a spreadsheet would take for a formula. Terminal escapes pass through the report too, though the screen masks control characters.
6. **Should a crossed quote count toward both limits?** With a band of 95 to 105, ten seconds of 105 / 95 and then ten of 94 / 95 give no halt, though the ask was at the lower band for twenty seconds.
7. **Should a halt be rebuilt after the close?** If the last quote is at its limit at 15:59:50 and the tape's end line is at 20:00, a halt at 16:00:05 reads "Not published".

## 2027-01-07, at c5af4c5
**No bug was found.** This review looked where the one above didn't, mostly at whether the screen shows the right things.

### What was tried
- 300 generated sessions, stepped through in a real terminal at four sizes, on both clocks and across midnight. That made about 23,000 screens. Every state's times, quote, band and lines agreed with a separate model. The list's counts, the session page, the comparison and its differences agreed with the model or the report, and Enter and Esc always landed on the right row.
- The terminal: resizing, Ctrl-Z and `fg`, pasting, a click, paging, a hang-up, and input or output that isn't a terminal.
- 40 searches, with symbols such as `BRK/B`, `^VIX` and `MAERSK B`, and names with Ø, Ł, İ, a final sigma or separate accents. A whole symbol always came first. `mcdonald's` doesn't find a name with a curly apostrophe, and `gross` doesn't find "Groß".
- Other spellings of prices and options, times in the wrong unit, records at the same instant, quotes during a halt, and a tape of two days.
- Size within one instrument: 5 million states were reported in 3.5 s and 927 MB, and 18,000 halts, each published, in 4.8 s (2,000 took 0.1 s). 500,000 published symbols that the tape lacks took 1.1 s.

### For the owner to decide
None of these clearly breaks a written rule, but each could hurt an analyst. The worst is first. Unless it says otherwise, each is `--report` on the tape of the review above, with just the header in the published file.

1. **Should times in the wrong unit be accepted?** Any time under 365 days passes as one from midnight, and no warning is given. Each of these exits with 0:
   - The tape is in microseconds since 1970, so its four times are 1799245800000000, 1799245801000000, 1799247600000000 and 1799269200000000. Half an hour at the limit is taken for 1.8 s, and there's no row.
   - Only the published file is in that unit, as `ACME,1799245816000000,1799247600000000,LULD`, and the tape lacks its first quote. The halt reads "After the tape", dated 1970-01-21. In nanoseconds from midnight, it reads "Not rebuilt", with exit code 3.
   - A news halt at 13:53:20 is published in seconds, as `ACME,50000,,T1`. It excuses the halt at 09:30:16 as "Already halted". In nanoseconds, that halt is "Not published", with exit code 3.
2. **Should the order of two lines with the same time decide a halt?** After the first quote, add `quote,34210000000000,ACME,106,106.04`, `band,34210000000000,ACME,96,106` and `quote,34220000000000,ACME,101,101.04`, and drop the quote at 10:00. A halt at 09:30:16 reads "Not published", with exit code 3. With the band before the quote of the same time, the limit is left for no time at all, so there's no halt, and the exit code is 0. A tape that was merged from a feed of bands and one of quotes could have either order.
3. **Should an old quote count against a new band?** Replace the first quote with `quote,14400000000000,ACME,106,107`, from 04:00, before the band, and `quote,34220000000000,ACME,100,101` after it. The opening band makes a halt at 09:30:15, "Not published", from a quote that's five and a half hours old. On a tape of two days, the day before's last quote does the same.
4. **Should the fifteen seconds run during a halt of another kind?** Publish `ACME,34200000000000,34500000000000,T1`, which ends at 09:35:00. Move the first quote to 34495000000000, and add `quote,34512000000000,ACME,101,101.04` after it. A halt at 09:35:10 reads "Not published", though the limit was resolved twelve seconds after trading resumed.
5. **Should the screen have a long reason in full?** At 80 columns, the comparison cuts `Regulatory halt - news pending from issuer` to "Regulatory halt - news …", and the panel doesn't give the reason. The report has it whole.
6. **Should a line of only spaces count as blank?** README.md says that blank lines are skipped, but a line with one space refuses the whole tape. After the end line, the message is "nothing may follow the end line", about a line that looks empty.
7. **Should the screen open on a tape from standard input?** `cat sample/tape.csv | tmp/main /dev/stdin` exits with 1 and "can't use the terminal: the path or the operation is invalid", which doesn't say what to change. That check comes after the whole tape has been read. `tmp/main <(cat sample/tape.csv)` works.
