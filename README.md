# Limit State Timeline Review
A full-screen tool that replays a tape of price bands and quotes, rebuilds each instrument's limit and halt states, and compares them with the halts that the exchange published. A limit state becomes a halt after fifteen unresolved seconds. NOTES.md has the other rules.

    stet build
    tmp/main sample/tape.csv sample/halts.csv

The second file is optional. Type `acme` and Enter, then `h` and `c`. It's laid out for 80 columns or more.

| Where | Key | What it does |
|-|-|-|
| List | letters, Up, Down, Enter | Finds an instrument by symbol or name, and picks it |
| | Esc, Ctrl-Q | Clears the search, quits |
| Instrument | arrows, Page Up, Page Down, Home, End | Steps between transitions, or between compared halts |
| | `c` | Switches between the timeline and the comparison |
| | `h` | In the timeline, goes to the next halt |
| | Enter | In the comparison, goes to that point in the timeline |
| | Esc, `/`, `q` | Goes back to the list, starts a new search, quits |

The strip at the top shows the whole session: ▲ is limit up, ▼ limit down, █ a halt for a limit, ░ a halt of another kind, and ^ the selected row. Where both kinds of halt fall in a column, it shows █.

## The files
Both are CSV in UTF-8, with a row on each line. Blank lines and lines that begin with # are skipped. Prices have up to four decimals. A damaged file is refused with its line number, and exit code 1. So is one whose last line has no line ending (LF or CR LF), since it may be cut off. A published file that's cut at a line's end can't be detected.

Times are whole nanoseconds. A time of 365 days (31536000000000000) or more counts from 1970, and a smaller one from midnight. The published file is refused at its first row whose start or end counts the other way from the tape's end, whatever its symbol or reason. A tape with no time in it clashes with nothing.

A tape has four kinds of line:

    instrument,ACME,Acme Industries
    band,34200000000000,ACME,95.00,105.00
    quote,34201000000000,ACME,105.00,105.04
    end,57600000000000

- `instrument,SYMBOL,NAME` comes before that symbol's other lines. A symbol can't begin with #.
- `band,TIME,SYMBOL,LOWER,UPPER` holds until the instrument's next band.
- `quote,TIME,SYMBOL,BID,ASK` is the best bid and ask. Leave a missing side empty, since 0 is refused.
- `end,TIME` is optional, and comes last. Without it, the tape ends at its latest record, and the list of instruments warns that it may be cut off, with that record's time.

Each instrument's records have to be in time order. The tape is read once, before the screen opens, and only the states are kept. 40 million quotes took about 20 seconds and 53 MB.

The published halts have a header, and may be in any order. `end` is empty if trading hadn't resumed. A reason means a halt for a limit if its first word, up to a space, is LULD or LUDP, in any case, as in `LULD Pause`. Any other is shown, but isn't compared.

    symbol,start,end,reason
    ACME,34216000000000,,LULD

## What's proved
The proofs start at the rows that the CSV library finds, and stop at the session that's handed to the screen. They cover the files that are accepted.

From the files to the timelines:
- No row is skipped. Each instrument's timeline is replayed from just the bands and quotes that name its symbol, in the tape's order, with their own times, prices and lines.
- The tape ends at its latest time, and every timeline runs on to there. No tape can take a timeline backward in time.
- The session says truly whether the tape has an `end` line, and whether it has any time in it.

In each timeline:
- Every halt comes straight after a limit state, and begins exactly fifteen seconds after that did. No limit state lasts fifteen seconds without becoming a halt.
- A limit state is at its limit after every record that falls in it, and normal trading is at neither limit. A limit state that doesn't halt ends only by leaving its limit.
- A halt ends at the instrument's first quote that has a bid or an ask, five minutes or more after it began, and stays open only if there's no such quote.
- States are ordered by start and never overlap.

In the comparison:
- Every published start and end counts the same way as the tape's end, unless the tape has no time in it.
- Each rebuilt halt is in exactly one row. So is each published halt, in its own instrument's comparison, unless the tape lacks its symbol, which is then listed as unknown. No halt is made up, and the rows are in order of start.
- Only a published limit halt that overlaps a rebuilt one is paired with it, and "Matches" means the same start and end.
- A rebuilt halt is a discrepancy just if its partner is missing, or disagrees with what the tape shows. A published limit halt that overlaps it and does agree is never passed over for one that doesn't.
- A published halt with no partner is a discrepancy just if it's for a limit, and starts by the tape's end.
- An instrument's counts of limit states and discrepancies agree with its timeline and its rows.

## What's only tested
- Opening the files that the command line names, passing on each of their lines, and splitting those into rows, which leaves out comments and blank lines.
- That a sound file is accepted, and that a damaged one is refused with its line, as is one that stops in the middle of a line, or can't be read to its end.
- Which line is named when the files count time differently.
- That a crossed quote at both limits begins limit up. The whole rebuild is also tested against a plain version that ticks through each second.
- Which reasons mean a halt for a limit.
- Which halts are paired when none agrees or several do, and that the published file's order doesn't decide. The pairs are tested against a plain version.
- Which kind of discrepancy a row is, and which of "Matches so far", "Other kind" and "After the tape".
- The search and the screen, including the warning that a tape may be cut off, the cause that the panel names, and that the order of review changes no timeline.

## The code
src/tape reads lines, src/rules rebuilds and compares, and src/screen draws. src/market has the types that they share, and src/load.stet joins the first two to the files. Each folder is a layer in package.stet, and the program can read only the files that it's given.
