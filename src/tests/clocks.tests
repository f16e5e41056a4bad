// Which clock a time is on, and what's refused for fitting neither or for mixing the two.
import tape/published { halts_header }
import ../load { outcomes, refusal, session_of }
import ../main { outline_of, run_with }
import ./cases { Name, Reading, acme_tape, day_halts, day_records, news_halts }

with main

// Each time has to fit a clock.

const no_clock = "times must be in nanoseconds, and this one is too large to count from midnight, "
  + "and too small to count from 1970"

type Misfit = Int where 604_800_000_000_000 <= it < 31_536_000_000_000_000

test "a time that fits neither clock is refused, wherever it is, and whatever came before" (
  time: Misfit,
) {
  earlier = each("#", "quote,5,A,1,2", "quote,{Reading.today.nanos},A,1,2")
  tape_text = "instrument,A,\n{earlier}\n"
  for line in ["band,{time},A,1,2", "quote,{time},A,1,2", "end,{time}"] {
    expect refusal("{tape_text}{line}\n") == `"tape.csv", line 3: ` + no_clock
  }

  for row in ["A,{time},,LULD", "A,5,{time},LULD", "Z,{time},{Reading.today.nanos},T1"] {
    expect refusal(tape_text, "{halts_header}A,5,9,T1\n{row}\n")
      == `"halts.csv", line 3: ` + no_clock
  }
}

test "a tape in microseconds is refused, with or without a report" {
  run_as_written()
  tape = """
    instrument,ACME,Acme Industries
    band,1799245800000000,ACME,95,105
    quote,1799245801000000,ACME,105,105.04
    quote,1799247600000000,ACME,101,101.04
    end,1799269200000000

    """
  Stdin.after(1s, "\x11")
  expect run_with(each("--report", ""), tape, halts_header) == 1 and Stdout.out.is_empty()
  expect Log.lines is [message]
    and message.starts_with(`limits: "tape.csv", line 2: `)
    and message.contains("nanoseconds")
}

test "a published time from 7 days up to 365 is refused, with or without a report" {
  run_as_written()
  times = each(
    "1799245816000000,1799247600000000",
    "604800000000000,",
    "34216000000000,31535999999999999",
  )
  Stdin.after(1s, "\x11")
  expect run_with(each("--report", ""), acme_tape(), "{halts_header}ACME,{times},LULD\n") == 1
  expect Stdout.out.is_empty()
  expect Log.lines is [message]
    and message.starts_with(`limits: "halts.csv", line 2: `)
    and message.contains("nanoseconds")
}

test "a published time a nanosecond short of 7 days is accepted" {
  expect outline_of("", acme_tape(), "{halts_header}ACME,604799999999999,,LULD\n")
    == (3, ["ACME,Not published,", "ACME,After the tape,2"])
}

test "a halt that starts a nanosecond short of 7 days still counts from midnight" {
  loaded = session_of(acme_tape(), "{halts_header}ACME,604799999999999,,LULD\n")
  expect outcomes(loaded) == ["ACME not_published", "ACME after_tape"]
}

// A tape's times have to count the same way.

const mixed_clocks =
  "this time and the tape's first count differently, one from midnight and the other from 1970"

test "a tape is refused at just its first line that's on the other clock from its first time" (
  records: List<(Reading, Bool)>,
  has_end: Bool,
) {
  // Each record has an instrument of its own, so that none is out of order.
  var text = "instrument,A,\n", times = List<(Reading, Int)>()
  for n, (at, is_band) in records {
    text.add("instrument,R{n},\n{if is_band { "band" } else { "quote" }},{at.nanos},R{n},1,2\n")
    times.push((at, 2 * n + 3))
  }

  if has_end {
    at = each(Reading.almost_a_week, Reading.today)
    text.add("end,{at.nanos}\n")
    times.push((at, 2 * records.size + 2))
  }

  wrong = times.first_where(((at, _)) => at.is_from_1970 != times[0].0.is_from_1970)
  expected = wrong.map(((_, line)) => "\"tape.csv\", line {line}: {mixed_clocks}")
  expect refusal(text) == (expected else "it was accepted")
}

test "a tape whose end is on the other clock is refused, with or without published halts" {
  run_as_written()
  tape = day_records + "end,1799251200000000000\n"
  expect run_with("", tape, each(some(Text(day_halts)), none)) == 1 and Stdout.out.is_empty()
  expect Log.lines is [message] and message.starts_with(`limits: "tape.csv", line 10: this time`)
}

// The published times have to count as the tape's do.

const other_clock = "the files count time differently, one from midnight and the other from 1970"

test "halts that count from 1970 are refused beside a tape that counts from midnight" {
  row = each("ACME,1799227816000000000,1799228416000000000,LULD", "ZZZ,31536000000000000,,T1")
  expect refusal(acme_tape(), "{halts_header}{row}\n") == `"halts.csv", line 2: ` + other_clock
}

test "halts that count from midnight are refused beside a tape that counts from 1970" {
  text = "instrument,ACME,Acme Industries\nend,1799251200000000000\n"
  expect refusal(text, "{halts_header}ACME,34216000000000,,LULD\n")
    == `"halts.csv", line 2: ` + other_clock
}

test "the published file is refused at just its first row that's on the other clock from the tape" (
  tape_end: Reading?,
  halts: List<(Reading, Reading?, Name, Bool)>,
) {
  var tape_text = "instrument,a,\ninstrument,b,\n"
  if tape_end is some(at) {
    earliest = if at.is_from_1970 { Reading.a_year.nanos } else { 0 }
    tape_text.add(each("end,{at.nanos}\n", "band,{at.nanos},b,1,2\nquote,{earliest},a,1,2\n"))
  }

  // A comment before each row keeps its line apart from its position.
  var text = Text(halts_header), wrong_lines = List<Int>()
  for index, (start, given_end, symbol, is_news) in halts {
    end = if given_end is some(at) and at.nanos > start.nanos { given_end } else { none }
    end_cell = end.map(at => "{at.nanos}") else ""
    text.add("#\n{symbol},{start.nanos},{end_cell},{if is_news { "T1" } else { "LULD" }}\n")
    if tape_end is some(at)
        and [start, end else start].any(time => time.is_from_1970 != at.is_from_1970) {
      wrong_lines.push(2 * index + 3)
    }
  }

  expected = wrong_lines.first().map(line => "\"halts.csv\", line {line}: {other_clock}")
  expect refusal(tape_text, text) == (expected else "it was accepted")
}

test "files on different clocks are refused before the screen opens" {
  run_as_written()
  halts = news_halts() + "ACME,1799227816000000000,,LULD\n"
  Stdin.after(1s, "\x11")
  expect run_with("", acme_tape(), halts) == 1 and Stdout.out.is_empty()
  expect Log.lines is [message]
    and message.starts_with(`limits: "halts.csv", line 3: the files count time differently`)
}
