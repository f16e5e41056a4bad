// Which published halts reach each instrument's comparison, and how they're paired there.
import screen { screen_after }
import tape/published { halts_header }
import ../load { outcomes, session_of }
import ../main
import ./cases { acme_tape, quiet_after_limit }

with main

const sample_tape: [u8] = embed "../../sample/tape.csv"
const sample_halts: [u8] = embed "../../sample/halts.csv"

test "the sample session has the outcomes that it was written to show" {
  loaded = session_of(sample_tape.utf8_lossy(), sample_halts.utf8_lossy())
  expect outcomes(loaded) == [
    "ACME matches",
    "ACME start_differs",
    "BOLT not_published",
    "CRYO matches",
    "CRYO matches",
    "DUNE not_rebuilt",
    "ECHO matches",
    "FERN other_kind",
  ]
}

test "published halts go to their own instruments, and unknown symbols are listed" {
  loaded = session_of(
    quiet_after_limit,
    halts_header + """
      Z,5,9,LULD
      B,5,9,LULD
      A,15000000001,,LULD
      Y,5,9,T1

      """,
  )
  expect loaded.reviews.map(review => review.discrepancy_count) == [0, 1]
  expect loaded.unknown_symbols == ["Y", "Z"]
}

test "a list with no halts makes a rebuilt one a discrepancy" {
  expect session_of(quiet_after_limit, halts_header).reviews[0].discrepancy_count == 1
}

test "what the exchange published about times after the tape is shown, and isn't a discrepancy" {
  loaded = session_of(
    quiet_after_limit,
    halts_header + """
      A,15000000001,20000000001,LULD
      B,20000000001,,LULD

      """,
  )
  expect outcomes(loaded) == ["A matches_so_far", "B after_tape"]
  expect loaded.reviews.map(review => review.discrepancy_count) == [0, 0]
}

test "a halt for LULD Pause is compared, and shown with its whole reason" {
  loaded = session_of(acme_tape(), "{halts_header}ACME,34216000000000,36000000000000,LULD Pause\n")
  expect outcomes(loaded) == ["ACME matches"]
  expect screen_after("\rc", loaded)
    .contains("Matches          09:30:16.000000000 09:30:16.000000000 LULD Pause")
}

test "a reason that only has LULD in it is of another kind" {
  halts = "{halts_header}ACME,34216000000000,36000000000000,{each("LULDX", "Not LULD")}\n"
  expect outcomes(session_of(acme_tape(), halts)) == ["ACME not_published", "ACME other_kind"]
}
