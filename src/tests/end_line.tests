// The warning that a tape with no end line may be cut off, in each place that gives it.
import market { second }
import screen { screen_after }
import tape/published { halts_header }
import ../load { phases, session_of }
import ../main { report_of }
import ./cases { Reading, acme_tape, day_records, exact_halt, exact_row }

with main

test "a tape that stops nine seconds into a limit state has a warning, unless it goes on to an end" {
  text = acme_tape(["quote,34210000000000,ACME,105,105.05"], end: none)
  expect screen_after("", session_of(text)).contains("may be cut off after 09:30:10.000000000")

  whole = session_of(text + "end,57600000000000\n")
  expect not screen_after("", whole).contains("cut off")
  expect phases(whole) == [(:limit(:up), 34_201 * second), (:halted, 34_216 * second)]
}

test "the list warns just if there's no end line, with the latest record's time, however full it is" (
  drawn: List<(Reading, Bool)>,
  has_end: Bool,
) {
  // A tape that mixes the clocks is refused.
  records = drawn.filter(record => record.0.is_from_1970 == drawn[0].0.is_from_1970)
  (crowd, keys) = (List.filled_by(each(1, 40), n => n), each("", "zzz", "\r\x1b", "\r/"))
  var text = crowd.map(n => "instrument,S{n},Company\n").join("")
  for n, (at, is_band) in records {
    text.add("instrument,R{n},\n{if is_band { "band" } else { "quote" }},{at.nanos},R{n},1,2\n")
  }

  latest = records.map(record => record.0).max_by(at => at.nanos)
  time = latest?.nanos else 0
  if has_end { text.add("end,{time}\n") }
  halts = halts_header + crowd.map(n => "LACKING{n},{time},,T1\n").join("")
  lines = screen_after(keys, session_of(text, halts)).lines()
  warning = "No end line: the tape may be cut off" + (latest.map(at => " after {at.shown}") else "")
  expect lines.filter(line => line.contains("cut off")).join("\n")
    == if has_end { "" } else { warning }
  expect lines.any(line => line.contains("that the tape lacks: LACKING0"))
}

test "the page says that there are no discrepancies, and warns if the tape may be cut off" {
  last_line = each("end,36000000000000\n", "")
  text = day_records + last_line
  loaded = session_of(text, "{halts_header}ACME,34216400000000,34516900000000,LULD\n")
  expect screen_after("\t", loaded).contains("There are no discrepancies.")
  page = screen_after(each("\t", "\ta"), loaded)
  expect page.contains("1 agreed, 0 discrepancies, 0 unchecked, tolerance 0s")
  expect page.contains("may be cut off after 10:00:00.000000000") == last_line.is_empty()
}

test "a report with no discrepancy exits with 0, unless the tape may be cut off" {
  (last_line, code, warning) = each(
    ("end,36000000000000\n", u8(0), ""),
    ("", u8(3), "No end line: the tape may be cut off after 10:00:00.000000000\n"),
  )
  tape = day_records + last_line
  expect report_of("", tape, halts_header + exact_halt)
    == (code, "{exact_row},2\n", "1 agreed, 0 discrepancies, 0 unchecked, tolerance 0s\n{warning}")
}

test "a tape with no time in it may be cut off too" {
  (code, rows, remarks) = report_of("", "instrument,A,\n", halts_header)
  expect code == 3 and rows.is_empty() and remarks.ends_with("the tape may be cut off\n")
}
