// The session page, on sessions that were read from files. screen.tests has the tests of its keys.
import market { second }
import screen { screen_after }
import tape/published { halts_header }
import ../load { session_of }
import ../report
import ./cases { Gap, day_halts, day_tape }

with load

test "the analyst goes from a search to the session page, into a comparison, and back" {
  loaded = session_of(day_tape, day_halts, second)
  (up, down, escape) = ("\x1b[A", "\x1b[B", "\x1b")
  expect screen_after("", loaded)
    .contains("│ ACME   Acme Industries                                1     1                │")

  var keys = "bo\t"
  expect screen_after(keys, loaded).starts_with("""
    Session  Discrepancies
    1 agreed, 2 discrepancies, 3 unchecked, tolerance 1s
    Symbol Verdict          Start              Published reason
    BOLT   Start differs    10:00:15.000000000 LUDP
    CALM   Not rebuilt      10:00:15.000000000 LULD


    """)

  keys.add("{down}\r")
  expect screen_after(keys, loaded).starts_with("CALM  Calm Foods")
  expect screen_after(keys, loaded).contains("Not rebuilt, halt 1 of 2")

  keys.add(escape)
  expect screen_after(keys, loaded) == screen_after("\t{down}", loaded)
  expect screen_after(keys, loaded).contains("Not rebuilt, halt 2 of 2")

  keys.add("a")
  expect screen_after(keys, loaded).contains("Not rebuilt, halt 4 of 6")
  expect screen_after(keys, loaded).starts_with("""
    Session  All rows
    1 agreed, 2 discrepancies, 3 unchecked, tolerance 1s
    Symbol Verdict          Start              Published reason
    ACME   Within tolerance 09:30:16.400000000 LULD
    ZZZ    Not on the tape  09:43:20.000000000 LULD
    BOLT   Start differs    10:00:15.000000000 LUDP
    CALM   Not rebuilt      10:00:15.000000000 LULD
    CALM   Other kind       11:06:40.000000000 News, pending
    ACME   After the tape   16:40:00.000000000 LULD
    """)

  keys.add("{up}{up}\r")
  expect screen_after(keys, loaded).contains("Not on the tape, halt 2 of 6")
  expect screen_after(keys, loaded).contains("Published  09:43:20.000000000 to 09:48:20.000000000")

  expect screen_after(keys + escape, loaded) == screen_after("bo", loaded)
}

test "a full page with dates fits 80 by 24, with its counts, warning, panel and keys" {
  at = 1_799_245_800 * second
  symbol = "LONG".repeat(10)
  halts = halts_header + "{symbol},{at},{at + 86_400 * second},LULD\n".repeat(1000)
  loaded = session_of("instrument,{symbol},\nquote,{at},{symbol},1,2\n", halts, 1)
  page = screen_after("\ta", loaded)
  for part in [
    "0 agreed, 1,000 discrepancies, 0 unchecked, tolerance 0.000000001s",
    "No end line: the tape may be cut off after 2027-01-06 14:30:00.000000000 UTC",
    "Not rebuilt      14:30:00.000000000 LULD",
    "Published  2027-01-06 14:30:00.000000000 UTC to 2027-01-07",
    "left previous  right next  enter open  a discrepancies  escape list  q quit",
  ] {
    expect page.contains(part)
  }
}

type Moved = Int where -3 <= it <= 3

test "the page, the report and the comparison give each halt one verdict" (
  drawn: List<(Moved, Moved?, Bool, Bool)>,
  tolerance: Gap,
) {
  var halts = Text(halts_header)
  for (start, end, is_bolt, is_news) in drawn.first_items(4) {
    (symbol, from, to) = if is_bolt { ("BOLT", 36_015, 57_600) } else { ("ACME", 34_216, 34_516) }
    end_cell = end.map(moved => "{(to + moved) * second}") else ""
    reason = if is_news { "T1" } else { "LULD" }
    halts.add("{symbol},{(from + start) * second},{end_cell},{reason}\n")
  }

  loaded = session_of(day_tape, halts, tolerance * second / 5)
  lines = report.text(loaded).lines().map(line => Text(line))
  for index, line in lines[1..] {
    [symbol, verdict, ..] = line.split(',').list() else panic("a row has eleven cells")
    keys = "\ta\x1b[H" + "\x1b[C".repeat(index)
    expect screen_after(keys, loaded).contains("╭ {verdict}, halt {index + 1} of {lines.size - 1} ")
    opened = screen_after("{keys}\r", loaded)
    expect opened.starts_with(symbol) and opened.contains("╭ {verdict}, halt ")
  }
}
