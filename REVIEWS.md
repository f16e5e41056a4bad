# Reviews

## 2027-01-07, at b39be52
**No bug was found.**

### What was tried
- 6,000 generated sessions, with times on and a nanosecond off each limit, against a separate model written from SPEC.md, TICKET.md and NOTES.md. Every report and exit code agreed, and all eleven verdicts came up.
- Odd files: other line endings, byte-order marks, comments with quotes or a carriage return, odd numbers, times up to 2^63 - 1, and files that were doubled, swapped, linked, piped, or replaced while the screen was open. Also a full disk and a closed output.
- The screen in a real terminal: 200 random runs of keys at five sizes, each typed slowly and in one burst, with no panic and no difference. Also searches in six scripts, control characters in a name, long symbols and large prices.
- Size: 20 million quotes loaded in 9 s, and a market-wide halt over 500,000 instruments was reported in 2.4 s. A search of that many names takes about 0.3 s a letter.

### For the owner to decide
The program does as the ticket, README.md or NOTES.md says in each of these, but each could hurt an analyst. The worst is first. Unless it says otherwise, each is `--report` on this tape, whose one rebuilt halt runs from 09:30:16 to 10:00:00.

    instrument,ACME,Acme Industries
    band,34200000000000,ACME,95,105
    quote,34201000000000,ACME,105,105.04
    quote,36000000000000,ACME,101,101.04
    end,57600000000000

1. **Should a reason that isn't recognized excuse a halt?** Published as `ACME,34216000000000,34516000000000,LULD Pause`, the halt reads "End differs" by 1,484 s, with exit code 3. With `LULD-Pause` it reads "Already halted", with no gaps and exit code 0. `LULD: x`, `LUDS`, `M` and `Volatility Trading Pause` excuse it too. So a file that words its limit halts another way can pass with none of them checked.
2. **Should a halt with no end still excuse others once quotes have resumed?** Add `quote,50000000000000,ACME,94,95` and `quote,50400000000000,ACME,100,101` before the end line, which make a second halt at 13:53:35. With `ACME,34210000000000,36000000000000,T1`, that's "Not published", with exit code 3. With the end left empty, it's "Already halted", with exit code 0, and its row in the report has no published time, reason or line to show why.
3. **Should an "Already halted" halt outlast the published one?** It still runs for five minutes or more, and hides any limit state in that time. Publish `ACME,34210000000000,34240000000000,T1`, which ends at 09:30:40. Add `quote,34250000000000,ACME,100,101` and `quote,34300000000000,ACME,94,95` after the first quote. ACME is then limit down from 09:31:40 to 10:00:00 with no published halt, yet the one row is "Already halted", with exit code 0. If the exchange rightly publishes `ACME,34315000000000,36000000000000,LULD`, that reads "Start differs" by 99 s.
4. **Should exit code 0 be given when limit halts went unchecked?** It's 0 in each of these cases:
   - A published LULD halt is for `acme`, not `ACME`, and the tape shows no halt then. It reads "Not on the tape".
   - The published file is the next day's, and the tape has no halt. Its halts read "After the tape".
   - The tape has no band for ACME, and no halt is published. There's no row and no warning.
   - The published file is cut at a line's end, and loses a halt that would read "Not rebuilt".
5. **Should a report be safe to open in a spreadsheet?** A published reason of `=1+1` is written just so, which a spreadsheet would take for a formula. Terminal escapes pass through the report too, though the screen masks control characters.
6. **Should a crossed quote count toward both limits?** With a band of 95 to 105, ten seconds of 105 / 95 and then ten of 94 / 95 give no halt, though the ask was at the lower band for twenty seconds.
7. **Should a halt be rebuilt after the close?** If the last quote is at its limit at 15:59:50 and the tape's end line is at 20:00, a halt at 16:00:05 reads "Not published".
