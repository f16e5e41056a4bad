# Limit State Timeline Review
A full-screen tool that replays a tape of price bands and quotes, rebuilds each instrument's limit and halt states, and compares them with the halts that the exchange published. A limit state becomes a halt after fifteen unresolved seconds. NOTES.md has the other rules.

    stet build
    tmp/main sample/tape.csv sample/halts.csv

The second file is optional. Type `acme` and Enter, then `h` and `c`. It's laid out for 80 columns or more.

| Where | Key | What it does |
|-|-|-|
| List | letters, Up, Down, Enter | Finds an instrument by symbol or name, and picks it |
| | Esc, Ctrl-Q | Clears the search, quits |
| Instrument | arrows, Page Up, Page Down, Home, End | Steps between transitions, or between compared halts |
| | `c` | Switches between the timeline and the comparison |
| | `h` | In the timeline, goes to the next halt |
| | Enter | In the comparison, goes to that point in the timeline |
| | Esc, `/`, `q` | Goes back to the list, starts a new search, quits |

The strip at the top shows the whole session: ▲ is limit up, ▼ limit down, █ a halt for a limit, ░ a halt of another kind, and ^ the selected row.

## The files
Both are CSV in UTF-8, with a row on each line. Blank lines and lines that begin with # are skipped. Times are whole nanoseconds, since midnight or since 1970, and both files have to count the same way. Prices have up to four decimals. A damaged file is refused with its line number, and exit code 1.

A tape has four kinds of line:

    instrument,ACME,Acme Industries
    band,34200000000000,ACME,95.00,105.00
    quote,34201000000000,ACME,105.00,105.04
    end,57600000000000

- `instrument,SYMBOL,NAME` comes before that symbol's other lines.
- `band,TIME,SYMBOL,LOWER,UPPER` holds until the instrument's next band.
- `quote,TIME,SYMBOL,BID,ASK` is the best bid and ask. Leave a missing side empty, since 0 is refused.
- `end,TIME` is optional, and comes last. Without it, the tape ends at its latest record.

Each instrument's records have to be in time order. The tape is read once, before the screen opens, and only the states are kept. 40 million quotes took about 20 seconds and 53 MB.

The published halts have a header, and may be in any order. `end` is empty if trading hadn't resumed. The reason LULD or LUDP means a halt for a limit. Any other is shown, but isn't compared.

    symbol,start,end,reason
    ACME,34216000000000,,LULD

## What's proved
For any records that are replayed into an instrument's timeline:
- Every halt comes straight after a limit state, and begins exactly fifteen seconds after that did. No limit state lasts fifteen seconds without becoming a halt.
- A limit state is at its limit after every record that falls in it, and normal trading is at neither limit. A limit state that doesn't halt ends only by leaving its limit.
- States are ordered by start and never overlap, and a halt that has ended lasted at least five minutes.
- Replaying one instrument's record never changes another's timeline.

In the comparison, no halt is left out or made up, and "Matches" means the same start and end. A rebuilt halt is a discrepancy unless its published partner agrees with all that the tape shows of it. So is a published limit halt that has no partner, unless it starts after the tape ends.

## What's only tested
- Reading the files, sending each record and published halt to its instrument, and running each timeline on to the end of the tape.
- That a halt does end at the first quote after five minutes. The whole rebuild is tested against a plain version that ticks through each second.
- Which halts are paired, and that each is in only one row.
- The search and the screen, including that the order of review changes no timeline.

That an instrument's time never goes backward is checked at run time, on every record.

## The code
src/tape reads lines, src/rules rebuilds and compares, and src/screen draws. src/market has the types that they share, and src/load.stet joins the first two to the files. Each folder is a layer in package.stet, and the program can read only the files that it's given.
