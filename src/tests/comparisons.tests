// Which published halts reach each instrument's comparison, and how they're paired there.
import screen { screen_after }
import tape/published { halts_header }
import ../load { outcomes, session_of }
import ../main { outline_of, report_of }
import ./cases { acme_tape, quiet_after_limit, sample_halts, sample_tape }

with main

test "the sample session has the outcomes that it was written to show" {
  loaded = session_of(sample_tape, sample_halts)
  expect outcomes(loaded) == [
    "ACME matches",
    "ACME start_differs",
    "BOLT not_published",
    "CRYO matches",
    "CRYO matches",
    "DUNE not_rebuilt",
    "ECHO matches",
    "FERN other_kind",
  ]
}

test "published halts go to their own instruments, and unknown symbols are listed" {
  loaded = session_of(
    quiet_after_limit,
    halts_header + """
      Z,5,9,LULD
      B,5,9,LULD
      A,15000000001,,LULD
      Y,5,9,T1

      """,
  )
  expect loaded.reviews.map(review => review.discrepancy_count) == [0, 1]
  expect loaded.unknown_symbols == ["Y", "Z"]
}

test "an instrument with no band, or a symbol in another case, leaves the exit code at 0" {
  tape = """
    instrument,ACME,Acme Industries
    quote,34201000000000,ACME,105,105.04
    quote,36000000000000,ACME,101,101.04
    end,57600000000000

    """
  expect outline_of("", tape, halts_header) == (0, [])

  (code, rows, _) = report_of("", tape, "{halts_header}acme,34216000000000,36000000000000,LULD\n")
  expect code == 0
  expect rows == "acme,Not on the tape,,,09:30:16.000000000,10:00:00.000000000,,,LULD,,2\n"
}

test "of two published halts with the same times, the one on the earlier line is paired" {
  (first, second) = each(("LUDP", "LULD"), ("LULD", "LUDP"))
  halt = "ACME,34216000000000,36000000000000"
  (code, rows, _) = report_of("", acme_tape(), "{halts_header}{halt},{first}\n{halt},{second}\n")
  expect code == 3 and rows == """
    ACME,Matches,09:30:16.000000000,10:00:00.000000000,09:30:16.000000000,10:00:00.000000000,0.000000000,0.000000000,{first},3,2
    ACME,Not rebuilt,,,09:30:16.000000000,10:00:00.000000000,,,{second},,3

    """
}

test "a list with no halts makes a rebuilt one a discrepancy" {
  expect session_of(quiet_after_limit, halts_header).reviews[0].discrepancy_count == 1
}

test "what the exchange published about times after the tape is shown, and isn't a discrepancy" {
  loaded = session_of(
    quiet_after_limit,
    halts_header + """
      A,15000000001,20000000001,LULD
      B,20000000001,,LULD

      """,
  )
  expect outcomes(loaded) == ["A matches_so_far", "B after_tape"]
  expect loaded.reviews.map(review => review.discrepancy_count) == [0, 0]
}

test "a halt for LULD Pause is compared, and shown with its whole reason" {
  loaded = session_of(acme_tape(), "{halts_header}ACME,34216000000000,36000000000000,LULD Pause\n")
  expect outcomes(loaded) == ["ACME matches"]
  expect screen_after("\rc", loaded)
    .contains("Matches          09:30:16.000000000 09:30:16.000000000 LULD Pause")
}

test "a reason that only has LULD in it is of another kind" {
  halts = "{halts_header}ACME,34216000000000,36000000000000,{each("LULDX", "Not LULD")}\n"
  expect outcomes(session_of(acme_tape(), halts)) == ["ACME not_published", "ACME other_kind"]
}
