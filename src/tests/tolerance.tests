// What the tolerance clears and what it doesn't, from the command line to the screen and the
// report.
import market { second }
import screen { screen_after }
import tape/published { halts_header }
import ../load { outcomes, session_of }
import ../main { report_of, run_with }
import ./cases { day_halts, day_tape, exact_halt, exact_row }

with main

test "the tolerance reaches the comparison, and is 0 unless it's given" {
  run_as_written()
  (options, verdict) = each(("", "Start differs"), ("--tolerance 0.9", "Within tolerance"))
  Stdin.after(1s, "\rc")
  Stdin.after(2s, "q")
  expect run_with(options) == 0 and Stdout.out.contains("{verdict}, halt 1 of 2")
}

test "a bad tolerance is a mistake in the command line" {
  expect run_with("--tolerance {each("10.000000001", "-1", "0.0000000001", "1s")}") == 2
  expect Stdout.out.is_empty() and Log.lines.any(line => line.contains("from 0 to 10"))
}

test "a halt that was published in whole seconds agrees once the tolerance covers both its times" {
  (tolerance, verdict) = each(
    (0, "start_differs"),
    (399_999_999, "start_differs"),
    (400_000_000, "end_differs"),
    (899_999_999, "end_differs"),
    (900_000_000, "within_tolerance"),
  )
  expect outcomes(session_of(day_tape, day_halts, tolerance))[0] == "ACME {verdict}"
}

test "a halt that's open may have been published as ending just before the tape does" {
  (end, verdict) = each(
    ("", "within_tolerance"),
    ("57596000000001", "within_tolerance"),
    ("57596000000000", "end_differs"),
  )
  halts = day_halts.replace(",,LUDP", ",{end},LUDP")
  expect outcomes(session_of(day_tape, halts, 4 * second))[2] == "BOLT {verdict}"
}

test "no tolerance clears a missing end, or a halt that wasn't rebuilt" {
  halts = day_halts.replace(",34516000000000,", ",,")
  expect outcomes(session_of(day_tape, halts, 10 * second))[0] == "ACME end_differs"
  expect outcomes(session_of(day_tape, day_halts, each(0..=10) * second))[3] == "CALM not_rebuilt"
}

test "a halt that's published twice is a discrepancy, though both are within the tolerance" {
  halts = "{halts_header}ACME,34216000000000,34516000000000,LULD\n{exact_halt}"
  (code, rows, _) = report_of("--tolerance 1", day_tape, halts)
  expect code == 3 and rows == """
    ACME,Not rebuilt,,,09:30:16.000000000,09:35:16.000000000,,,LULD,,2
    {exact_row},3
    BOLT,Not published,10:00:15.000000000,,,,,,,9,

    """
}

test "the counts follow the tolerance, and the panel still has the exact differences" {
  loaded = session_of(day_tape, day_halts, second)
  expect loaded.reviews.map(review => review.discrepancy_count) == [0, 1, 1]
  text = screen_after("acme\rc", loaded)
  expect not text.contains("discrepanc")
  expect text.contains("Within tolerance 09:30:16.400000000 09:30:16.000000000 LULD")
  expect text.contains("Start      published 0.4s earlier than rebuilt")
  expect text.contains("End        published 0.9s earlier than rebuilt")
}
