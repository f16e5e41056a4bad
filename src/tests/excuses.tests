// When a published halt of another kind excuses a rebuilt one, which then reads "Already halted",
// and how that's shown.
import market { second }
import screen { screen_after }
import tape/published { halts_header }
import ../load { phases, session_of }
import ../main { outline_of, report_of }
import ../report
import ./cases { Bid, Gap, acme_tape, news_halts, reopening, requote }

with main

test "a halt that begins during one for news shares its row, unchecked and with no gaps" {
  (code, rows, remarks) = report_of("", acme_tape(), news_halts())
  expect code == 0 and remarks == "0 agreed, 0 discrepancies, 1 unchecked, tolerance 0s\n"
  expect rows
    == "ACME,Already halted,09:30:16.000000000,10:00:00.000000000,09:30:10.000000000,10:00:00.000000000,,,T1,3,2\n"
}

test "a halt during one for news is no discrepancy, from the list through to the timeline" {
  loaded = session_of(acme_tape(), news_halts())
  expect screen_after("", loaded)
    .contains("│ ACME   Acme Industries                                1     1                │")
  expect screen_after("\t", loaded).contains("There are no discrepancies.")
  expect screen_after("\ta", loaded).starts_with("""
    Session  All rows
    0 agreed, 0 discrepancies, 1 unchecked, tolerance 0s
    Symbol Verdict          Start              Published reason
    ACME   Already halted   09:30:16.000000000 T1


    """)
  expect screen_after(each("\ta", "\ta\r"), loaded).contains("""
    ╭ Already halted, halt 1 of 1 ─────────────────────────────────────────────────╮
    │ Trading was already halted for another reason when the rebuilt halt began.   │
    │ Rebuilt    09:30:16.000000000 to 10:00:00.000000000                          │
    │ Published  09:30:10.000000000 to 10:00:00.000000000                          │
    │ Start      -                                                                 │
    │ End        -                                                                 │
    """)

  compared = screen_after("\ta\r", loaded)
  expect compared.lines()[0].ends_with("1 limit state, 1 halt")
  expect compared.contains("Published ░░░░░░·")
  expect compared.contains("Already halted   09:30:16.000000000 09:30:10.000000000 T1")

  expect screen_after("\ta\r\r", loaded).contains("Halted, state 2 of 3")
  expect phases(loaded)
    == [(:limit(:up), 34_201 * second), (:halted, 34_216 * second), (:normal, 36_000 * second)]
}

test "two halts that begin during one for news are both excused, and it's reported once" {
  (code, rows, remarks) = report_of("", acme_tape([requote, reopening]), news_halts())
  expect code == 0 and remarks == "0 agreed, 0 discrepancies, 2 unchecked, tolerance 0s\n"
  expect rows == """
    ACME,Already halted,09:30:16.000000000,09:40:00.000000000,09:30:10.000000000,10:00:00.000000000,,,T1,3,2
    ACME,Already halted,09:40:15.000000000,10:00:00.000000000,,,,,,4,

    """
}

test "a second halt during one for news doesn't list it again, but its panel has both times" {
  loaded = session_of(acme_tape([requote, reopening]), news_halts())
  expect screen_after("acme\rc", loaded).contains("""
    Already halted   09:30:16.000000000 09:30:10.000000000 T1
    Already halted   09:40:15.000000000 -                  -
    """)
  expect screen_after(each("acme\rc", "\ta") + "\x1b[B", loaded).contains("""
    ╭ Already halted, halt 2 of 2 ─────────────────────────────────────────────────╮
    │ Trading was already halted for another reason when the rebuilt halt began.   │
    │ The published halt is listed on an earlier row.                              │
    │ Rebuilt    09:40:15.000000000 to 10:00:00.000000000                          │
    │ Published  09:30:10.000000000 to 10:00:00.000000000                          │
    │ Start      -                                                                 │
    │ End        -                                                                 │
    """)
}

test "another symbol's halt for news excuses nothing" {
  tape = acme_tape([reopening, "instrument,BOLT,Bolt Motors"])
  expect outline_of("", tape, "{halts_header}BOLT,34210000000000,36000000000000,T1\n")
    == (3, ["BOLT,Other kind,2", "ACME,Not published,"])
}

test "limit halts still pair during a halt for news, even if they differ" {
  (start, code, verdict) =
    each(("34216000000000", u8(0), "Matches"), ("34220000000000", u8(3), "Start differs"))
  expect outline_of("", acme_tape(), "{news_halts()}ACME,{start},36000000000000,LULD\n")
    == (code, ["ACME,Other kind,2", "ACME,{verdict},3"])
}

test "a halt for news that begins with a rebuilt one, or later, has its own row after it" {
  start = each("34216000000000", "34216000000001")
  expect outline_of(each("", "--tolerance 10"), acme_tape(), news_halts(start))
    == (3, ["ACME,Not published,", "ACME,Other kind,2"])
}

test "a halt for news is in force until just before its end, whatever the tolerance" {
  (tape, options) = (acme_tape([], end: "34216000000000"), each("", "--tolerance 10"))
  expect outline_of(options, tape, news_halts(end: each("", "34216000000001")))
    == (0, ["ACME,Already halted,2"])
  expect outline_of(options, each(tape, acme_tape()), news_halts(end: "34216000000000"))
    == (3, ["ACME,Other kind,2", "ACME,Not published,"])
}

// The first limit: it has to begin more than a second before the rebuilt halt.

test "a limit halt that's published under another name doesn't excuse itself" {
  reason = each("M", "LULD-Pause")
  halt = "{halts_header}ACME,34216000000000,34516000000000"
  (code, rows, remarks) = report_of("", acme_tape(), "{halt},{reason}\n")
  expect code == 3 and remarks == "0 agreed, 1 discrepancy, 1 unchecked, tolerance 0s\n"
  expect rows == """
    ACME,Not published,09:30:16.000000000,10:00:00.000000000,,,,,,3,
    ACME,Other kind,,,09:30:16.000000000,09:35:16.000000000,,,{reason},,2

    """
  expect outline_of("", acme_tape(), "{halt},LULD Pause\n") == (3, ["ACME,End differs,2"])
}

test "a halt for news excuses only if it began more than a second earlier, whatever the tolerance" {
  options = each("", "--tolerance 10")
  expect outline_of(options, acme_tape(), news_halts("34215000000000"))
    == (3, ["ACME,Other kind,2", "ACME,Not published,"])

  start = each("34214999999999", "30000000000000")
  expect outline_of(options, acme_tape(), news_halts(start)) == (0, ["ACME,Already halted,2"])
}

// The second limit: if its end is empty, it has to begin in the limit state.

test "a halt for news with an empty end doesn't excuse the rest of the day" {
  tape =
    acme_tape([reopening, "quote,50000000000000,ACME,94,95", "quote,50400000000000,ACME,100,101"])
  (code, rows, _) = report_of("", tape, news_halts(end: ""))
  expect code == 3 and rows == """
    ACME,Already halted,09:30:16.000000000,10:00:00.000000000,09:30:10.000000000,,,,T1,3,2
    ACME,Not published,13:53:35.000000000,14:00:00.000000000,,,,,,5,

    """

  // It does if it was published as lasting until the close.
  all_day = report_of("", tape, news_halts(end: "57600000000000"))
  expect all_day.0 == 0 and all_day.1 == """
    ACME,Already halted,09:30:16.000000000,10:00:00.000000000,09:30:10.000000000,16:00:00.000000000,,,T1,3,2
    ACME,Already halted,13:53:35.000000000,14:00:00.000000000,,,,,,5,

    """
}

test "a halt with an empty end excuses only if it began in the limit state, whatever the tolerance" {
  options = each("", "--tolerance 10")
  expect outline_of(options, acme_tape(), news_halts("34201000000000", ""))
    == (0, ["ACME,Already halted,2"])
  expect outline_of(options, acme_tape(), news_halts(each("34200999999999", "50000"), ""))
    == (3, ["ACME,Other kind,2", "ACME,Not published,"])
}

// Quotes resume at 09:30:50, and are limit down from 09:31:40, all inside the rebuilt halt.
const resumed_then_limit_down = [
  "quote,34250000000000,ACME,100,101",
  "quote,34300000000000,ACME,94,95",
  reopening,
]

test "a halt with an empty end excuses one that trading resumed inside" {
  tape = acme_tape(resumed_then_limit_down)
  (code, rows, _) = report_of("", tape, news_halts(end: ""))
  expect code == 0
  expect rows
    == "ACME,Already halted,09:30:16.000000000,10:00:00.000000000,09:30:10.000000000,,,,T1,3,2\n"
}

// The third limit: if it has an end, it has to last five minutes more, or until the tape's end.

test "a short halt for news doesn't excuse a long rebuilt one, whatever the tolerance" {
  tape = acme_tape(resumed_then_limit_down)
  options = each("", "--tolerance 10")
  expect outline_of(options, tape, news_halts(end: each("34240000000000", "34515999999999")))
    == (3, ["ACME,Other kind,2", "ACME,Not published,"])
  expect outline_of(options, tape, news_halts(end: "34516000000000"))
    == (0, ["ACME,Already halted,2"])
}

test "a short halt for news does excuse if it lasts until the tape's end" {
  (tape, options) = (acme_tape([], end: "34240000000000"), each("", "--tolerance 10"))
  expect outline_of(options, tape, news_halts(end: "34240000000000"))
    == (0, ["ACME,Already halted,2"])
  expect outline_of(options, tape, news_halts(end: "34239999999999"))
    == (3, ["ACME,Other kind,2", "ACME,Not published,"])
}

test "an excused halt hides no quote from after trading resumed" (
  quotes: List<(Gap, Bid)>,
  news: List<(Gap, Gap)>,
) {
  // The first limit state begins at 0, and the tape runs on past its last quote.
  var text = "instrument,A,\nband,0,A,2,5\nquote,0,A,5,6\n", now = 15 * second, times = List<Int>()
  for (gap, bid) in quotes {
    now += gap * gap * second
    text.add("quote,{now},A,{bid},{bid + 1}\n")
    times.push(now)
  }

  text.add("end,{now + second}\n")
  var halts = Text(halts_header)
  for (start, length) in news {
    from = start * start * second
    halts.add("A,{from},{from + (length * length + 16) * second},T1\n")
  }

  for row in session_of(text, halts).reconciliation.rows {
    if row.halts is :excused(ours, theirs, _) and theirs.end is some(resumed) {
      expect not times.any(time => resumed <= time < (ours.end else Int.max_value()))
    }
  }
}

// When there are several to choose from.

test "of two halts in force, the row has the one that began last, or else that ends last" {
  (start, left, taken) = each(("34212000000000", 2, 3), ("34210000000000", 3, 2))
  expect outline_of("", acme_tape(), "{news_halts()}ACME,{start},35100000000000,MWC1\n")
    == (0, ["ACME,Other kind,{left}", "ACME,Already halted,{taken}"])
  expect Stderr.bytes.utf8_lossy() == "0 agreed, 0 discrepancies, 2 unchecked, tolerance 0s\n"
}

test "halts that can't excuse are passed over, in the report, the page and the comparison" {
  halts = halts_header + """
    ACME,34205000000000,36000000000000,T1
    ACME,34212000000000,34240000000000,MWC1
    ACME,34216000000000,36000000000000,M

    """
  loaded = session_of(acme_tape(), halts)
  expect report.exit_code(loaded) == 0
    and report.text(loaded).lines()[1..] == [
      "ACME,Other kind,,,09:30:12.000000000,09:30:40.000000000,,,MWC1,,3",
      "ACME,Already halted,09:30:16.000000000,10:00:00.000000000,09:30:05.000000000,10:00:00.000000000,,,T1,3,2",
      "ACME,Other kind,,,09:30:16.000000000,10:00:00.000000000,,,M,,4",
    ]
  expect screen_after("\ta", loaded).contains("""
    ACME   Other kind       09:30:12.000000000 MWC1
    ACME   Already halted   09:30:16.000000000 T1
    ACME   Other kind       09:30:16.000000000 M
    """)
  expect screen_after("\rc", loaded).contains("""
    Other kind       -                  09:30:12.000000000 MWC1
    Already halted   09:30:16.000000000 09:30:05.000000000 T1
    Other kind       -                  09:30:16.000000000 M
    """)
}
