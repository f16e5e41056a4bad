# Limit State Timeline Review
This program helps a market surveillance analyst to check an exchange's trading halts. It replays a recorded tape of price bands and quotes, and rebuilds when each instrument entered and left its limit states and halts. It then compares those halts with the ones that the exchange published, on a full screen or in a CSV report.

- A **band** is the lower and the upper price that an instrument has to trade between.
- A **limit state** begins when the best bid is at or above the upper price ("limit up"), or the best ask is at or below the lower one ("limit down"). It's resolved when that stops being true.
- A **halt** is a stop in trading. A limit state that's unresolved for fifteen seconds becomes a halt at exactly that instant. The halt ends at the first quote that has a bid or an ask, five minutes or more later.

An exchange also halts trading for other reasons, such as news, which no tape of bands and quotes can show. This page calls that a halt of another kind. NOTES.md has the finer rules.

## Reviewing an instrument
Build the program, and open the sample session. The first file is the tape. The second has the published halts, and you can leave it out.

    stet build
    tmp/main sample/tape.csv sample/halts.csv

The program opens on a list of instruments. Type `acme` and press Enter to see ACME's timeline, and then press `h` to go to its first halt.

    ACME  Acme Industries                     3 limit states, 2 halts  1 discrepancy
    Limits    ·······▲········▲·····························▼·······················
    Halts     ················██····························██······················
    Published ················██····························██······················
     09:30:00                 ^                                             16:00:00
    State      Start              End                  Lasted Cause: bid / ask
    Normal     09:30:00.041207113 10:14:09.530771020   44m 9s 99.99 / 100.01
    Limit up   10:14:09.530771020 10:14:13.902114876   4.371s 105.00 / 105.04
    Normal     10:14:13.902114876 11:02:41.250000318  48m 27s 104.81 / 104.93
    Limit up   11:02:41.250000318 11:02:56.250000318      15s 105.00 / 105.10
    Halted     11:02:56.250000318 11:07:56.481930227    5m 0s 105.00 / 105.10
    Normal     11:07:56.481930227 13:47:12.004518930   2h 39m 107.95 / 108.05
    Limit down 13:47:12.004518930 13:47:27.004518930      15s 102.55 / 102.60
    Halted     13:47:27.004518930 13:52:27.310442187    5m 0s 102.55 / 102.60
    Normal     13:52:27.310442187 open at tape's end   2h 7m+ 100.96 / 101.04

    ╭ Halted, state 5 of 9 ────────────────────────────────────────────────────────╮
    │ The limit state that this quote began was unresolved for 15 seconds.         │
    │ Start  11:02:56.250000318 (39776250000318 ns)                                │
    │ End    11:07:56.481930227, after 5m 0.231929909s                             │
    │ Quote  11:02:41.250000318  bid 105.00, ask 105.10  (line 37)                 │
    │ Band   09:30:00.000000000  95.00 to 105.00  (line 12)                        │
    ╰──────────────────────────────────────────────────────────────────────────────╯
    left previous  right next  h next halt  c compare  escape list  q quit

ACME's first limit state was resolved in about four seconds, and its second became a halt. The panel gives the selected state's exact times, and the lines of the tape that caused it. Press `c` to compare ACME's halts with the published ones, and `q` to quit.

The strip at the top shows the whole session: ▲ is limit up, ▼ limit down, █ a halt for a limit, ░ a halt of another kind, and ^ the selected row. Where both kinds of halt fall in a column, it shows █.

| Where | Key | What it does |
|-|-|-|
| List | letters, Up, Down, Enter | Finds an instrument by symbol or name, and picks it |
| | Tab | Opens the session page |
| | Esc, Ctrl-Q | Clears the search, quits |
| Session | arrows, Page Up, Page Down, Home, End | Steps between the halts of all instruments |
| | `a` | Switches between the discrepancies and all rows |
| | Enter | Opens the instrument's comparison on that row |
| | Tab or Esc, `q` | Goes back to the list, quits |
| Instrument | arrows, Page Up, Page Down, Home, End | Steps between transitions, or between compared halts |
| | `c` | Switches between the timeline and the comparison |
| | `h` | In the timeline, goes to the next halt |
| | Enter | In the comparison, goes to that point in the timeline |
| | Esc, `/`, `q` | Goes back to the list or the session page, starts a new search, quits |

## Reconciling a session
To check the halts of every instrument at once, press Tab in the list, which opens the session page. Or ask for a report, which needs no terminal:

    tmp/main --tolerance 2 --report sample/tape.csv sample/halts.csv

That prints a row for each halt, or pair of halts, and then the counts on standard error:

    symbol,verdict,rebuilt_start,rebuilt_end,published_start,published_end,start_gap,end_gap,reason,tape_line,published_line
    ACME,Matches,11:02:56.250000318,11:07:56.481930227,11:02:56.250000318,11:07:56.481930227,0.000000000,0.000000000,LULD,37,2
    DUNE,Not rebuilt,,,11:31:33.440019872,11:36:33.440019872,,,LULD,,3
    BOLT,Not published,12:20:20.125000000,12:25:20.902311468,,,,,,43,
    FERN,Other kind,,,13:15:00.000000000,14:30:00.000000000,,,T1,,4
    ACME,Within tolerance,13:47:27.004518930,13:52:27.310442187,13:47:28.204518930,13:52:27.310442187,1.200000000,0.000000000,LULD,47,5
    CRYO,Matches,14:05:15.000000000,14:10:15.208114300,14:05:15.000000000,14:10:15.208114300,0.000000000,0.000000000,LULD,50,6
    CRYO,Matches,14:10:30.208114300,14:15:30.771002518,14:10:30.208114300,14:15:30.771002518,0.000000000,0.000000000,LULD,52,7
    ECHO,Matches,15:57:55.381220945,,15:57:55.381220945,,0.000000000,,LULD,57,8
    5 agreed, 2 discrepancies, 1 unchecked, tolerance 2s

The exit code is 3, since there are two discrepancies. DUNE's published halt isn't borne out by the tape, and BOLT's halt was never published. ACME's second halt was published as starting 1.2 seconds late, which would be a third without the tolerance.

`--tolerance SECONDS` says how far a published start or end may be from the rebuilt one, on the screen or in the report. It takes 0 to 10, with up to nine decimals and no sign or exponent, and the default is 0.

### The verdicts
A rebuilt halt and a published limit halt are a pair if they overlap, and each has the nearest start to the other. Each is then the other's partner. Every row has one of these verdicts.

| Verdict | Counts as | What it means |
|-|-|-|
| Matches | Agreed | The pair have exactly the same start and end. |
| Matches so far | Agreed | The pair have exactly the same start, and the rebuilt halt is still open when the tape ends, before the published end. |
| Within tolerance | Agreed | The pair's times differ, but by no more than the tolerance. |
| Start differs | A discrepancy | The pair's starts are more than the tolerance apart. |
| End differs | A discrepancy | The pair's starts agree, to within the tolerance, but their ends don't. |
| Not published | A discrepancy | The tape shows a halt that has no partner, and nothing excuses it. |
| Not rebuilt | A discrepancy | The exchange published a limit halt that has no partner, though it starts by the tape's end. |
| Already halted | Unchecked | The tape shows a halt that has no partner, but a halt of another kind excuses it. |
| Other kind | Unchecked | The published halt wasn't for a limit, so the tape can't show it. |
| After the tape | Unchecked | The published limit halt starts after the tape ends. |
| Not on the tape | Unchecked | The tape has no instrument with the published halt's symbol, whatever its reason. |

### When a halt is excused
The exchange declares no limit halt while trading is already halted. So a published halt of another kind excuses a rebuilt halt with no partner, if it's in force at the rebuilt start and meets three conditions. They're exact, whatever the tolerance.
- It began more than one second before the rebuilt halt did. Otherwise it may be the limit halt itself, under another name.
- If its end is empty, it began at or after the start of the rebuilt halt's limit state.
- If it has an end, that's at least five minutes after the rebuilt start, or is at or after the tape's end.

The two halts then share a row. If one published halt excuses several rebuilt ones, it's listed only beside the first.

### The report
A cell is empty if the row has nothing for it.
- A rebuilt or published start or end has its UTC date if it's 24 hours or more.
- `start_gap` and `end_gap` are the published time less the rebuilt one, in seconds. Only a pair has them.
- `reason` is the published one.
- `tape_line` is the line of the quote or band that began the halt's limit state, and `published_line` is the published halt's.

So that the report is safe to open, a symbol or a reason that begins with `=`, `+`, `-` or `@` has an apostrophe put before it, and any control character in one, except a tab, is written as `?`. The gaps keep their minus signs.

| Exit code | What it means |
|-|-|
| 0 | No row is a discrepancy, and the tape has an `end` line. Unchecked rows don't affect this. |
| 1 | A file was refused, or a write failed. |
| 2 | The command line has a mistake, such as `--report` with no published halts. |
| 3 | There's a discrepancy, or the tape may be cut off. A warning of that follows the counts. |

## The files
Both files are CSV in UTF-8, with a row on each line. Empty lines and lines that begin with # are skipped. Prices have up to four decimals. A damaged file is refused with its line number, and exit code 1. So is one whose last line has no line ending (LF or CR LF), since it may be cut off.

Times are whole nanoseconds. A time of 365 days (31536000000000000) or more counts from 1970, and one under 7 days (604800000000000) from midnight. One between them fits neither clock, and makes a damaged line in either file. A tape is refused at its first line whose time counts the other way from its first time. The published file is refused at its first row whose start or end counts the other way from the tape's end, whatever its symbol or reason. A tape with no time in it clashes with nothing.

A tape has four kinds of line:

    instrument,ACME,Acme Industries
    band,34200000000000,ACME,95.00,105.00
    quote,34201000000000,ACME,105.00,105.04
    end,57600000000000

- `instrument,SYMBOL,NAME` comes before that symbol's other lines. A symbol can't begin with #.
- `band,TIME,SYMBOL,LOWER,UPPER` holds until the instrument's next band.
- `quote,TIME,SYMBOL,BID,ASK` is the best bid and ask. Leave a missing side empty, since 0 is refused.
- `end,TIME` is optional, and comes last. Without it, the tape ends at its latest record, and the list of instruments, the session page and the report warn that it may be cut off, with that record's time.

Each instrument's records have to be in time order. The tape is read once, before the screen opens, and only the states are kept.

The published file has a header, and its halts may be in any order. `end` is empty if trading hadn't resumed. A reason means a halt for a limit if its first word, up to a space, is LULD or LUDP, in any case, as in `LULD Pause`. Any other is of another kind, which is shown, but is never paired.

    symbol,start,end,reason
    ACME,34216000000000,,LULD

## Limits
Exit code 0 doesn't mean that every halt was checked.
- It can come with halts that are "Not on the tape" or "After the tape". So it can come with a symbol that's spelled `acme` in one file and `ACME` in the other, or with the next day's published file.
- It can come with an instrument that has no band. That has no limit states and no rebuilt halts, and there's no warning.
- A published file that's cut at a line's end can't be detected, so a halt that it has lost may go unnoticed.

"Already halted" can be wrong either way.
- A halt of another kind that begins in the last second of a limit state doesn't excuse the halt that follows. So a market-wide halt flags about one in fifteen of the instruments that it finds in a limit state.
- A halt with an empty end excuses the rebuilt halt whose limit state it began in, even if trading resumed inside that halt. Say that news halts an instrument at 09:30:10 with no end, and a halt is rebuilt from 09:30:16 to 10:00:00. That's excused, even if quotes resume at 09:30:50 and are limit down from 09:31:40. With the end 09:30:40, it's flagged.
- A limit halt that's published under an unknown name, such as `LULD-Pause`, can excuse itself if it's published more than a second early.

The files have to be exact.
- The lines that are skipped are empty ones. A line of only spaces is refused, though it looks empty.
- Times in microseconds since 1970 are refused, but other wrong units, such as seconds or milliseconds, can't be detected.

The report guards against a formula only at the start of a cell. A reason of `a;=1+1` is written just so, and a spreadsheet that's set to split cells at semicolons or tabs could run it.

The screen needs a terminal, and room.
- It can't open on a tape from standard input. The program reads the whole tape, and then exits with 1 and "can't use the terminal". A pipe that's given as a file works, as in `tmp/main <(cat sample/tape.csv)`.
- It's laid out for 80 columns or more. At 80 it cuts a long reason, and the panel doesn't give the reason. The report has it whole.

Time and memory grow with the session. 40 million quotes took about 20 seconds and 53 MB, and 5 million states took 927 MB. Comparing one instrument's halts took 0.1 seconds for 2,000, but 5 seconds for 18,000. A search of 500,000 names takes about 0.3 seconds a letter.

## What's proved, and what's only tested
A rule that's proved holds for every input, and one that's tested has been tried on some. The proofs cover files that are accepted, from when their lines have been split into rows until the results are handed to the screen or the report.

### The brief's rules
- It's proved that a limit state becomes a halt only after fifteen seconds with the limit unresolved, and that the halt begins at exactly that instant. No limit state lasts that long without becoming one.
- It's proved that every rebuilt halt comes straight after a limit state.
- It's proved that an instrument's states never overlap, and are ordered by start.
- It's proved that each timeline is replayed from just its own instrument's bands and quotes, in the tape's order, with none skipped. That the order of review changes no timeline is only tested.

### Reading the files
It's proved that each record keeps its own time, prices and line, that no two instruments have the same symbol, and that the session says truly whether the tape has an `end` line and any time in it. Every time fits a clock. The tape's times all count the same way, and so do the published ones, unless the tape has no time in it.

Opening the files and splitting their lines into rows are only tested. So is that a sound file is accepted, and that one that's damaged, cut in the middle of a line or unreadable is refused. Which line is named is only tested too.

### Timelines
It's proved that every timeline runs forward to the tape's latest time. A limit state is at its limit after every record that falls in it, and ends only by halting or by leaving that limit. Normal trading is at neither limit. A halt ends at the first quote with a price after five minutes or more, and stays open only if there's none.

That a crossed quote at both limits begins limit up is only tested. The whole rebuild is also tested against a plain version that ticks through each second.

### Comparing halts
These rules are proved for each instrument on the tape. They rely on telling a published limit halt by its reason, which is only tested.
- Each halt, rebuilt or published, is in exactly one row, and none is made up. The rows are in order of start, and the instrument's counts agree with its timeline and its rows.
- A rebuilt halt is paired only with a published limit halt that overlaps it and starts by the tape's end. One that agrees exactly is never passed over for one that doesn't. A rebuilt halt that can be paired is, even during a halt of another kind, unless another rebuilt halt competes for a partner.
- A row reads "Matches", "Matches so far" or "Start differs" just when the table of verdicts says so. A pair is a discrepancy just when a published time is more than the tolerance from what the tape shows.
- A rebuilt halt with no partner reads "Already halted" and counts as unchecked if the rules above excuse it, and is otherwise a discrepancy. It's given the excuse that began last, then the one that ends last, then the one on the earlier line.
- A published halt that's alone in its row is a discrepancy just when it's for a limit and starts by the tape's end.
- A tolerance never clears a halt with no partner, or a difference larger than itself. Raising it never adds a discrepancy.

Which halts are paired when no single exact match settles it is only tested, against a plain version. So is that the tolerance changes no pair, and that the published file's order decides only between halts with the same times. That an excuse is listed beside the first halt that it excuses is only tested, as is that an excused halt hides no priced quote from after the published end, on a tape that runs on past it. So are the names "End differs", "Not published", "Not rebuilt", "Within tolerance", "Other kind" and "After the tape".

### The session, the report and the screen
It's proved that the session's rows are those of the comparisons, each once and with the same symbol and verdict, and one "Not on the tape" for each published halt of a symbol that the tape lacks. Those symbols are listed as unknown. The rows are in order of start, and the counts agree with them. A report chooses exit code 0 only if it was written, no row is a discrepancy and the tape has an `end` line. No symbol or reason that's handed to the CSV writer begins with `=`, `+`, `-` or `@`, or has a control character other than a tab.

The rest is only tested. That includes reading the tolerance from the command line, the order of rows with the same start, and that "Not on the tape" counts as unchecked. It includes the report's text, with its quoting, gaps and tape lines, and that the program exits with the code that the report chose. It also includes the search and all that the screen shows, such as the verdicts, the causes and the warning that a tape may be cut off.

## The code
Each of the first four folders is a layer in package.stet, and the program can read only the files that it's given.

| Where | What it holds |
|-|-|
| src/market | The types that the layers share, and the rule for clocks. |
| src/tape | The readers of the two files' lines. |
| src/rules | The timeline, and the comparison with its pairing, excuses and verdicts. session.stet and reconciliation.stet apply them to a whole tape. |
| src/screen | The list, the session page and an instrument's page. |
| src | load.stet joins the readers and the rules to the files, report.stet writes the report, and main.stet reads the command line. |
| src/tests | The tests that go from the files to the screen or the report, by subject. They run the program with src/main.fakes and src/load.fakes. A module's own tests are beside it. |
| test | Scripts that run the built program. |
