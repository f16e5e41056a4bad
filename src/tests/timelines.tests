// The timelines that are rebuilt from a whole tape. src/rules/timeline.tests has those of a single
// instrument's records.
import market { second }
import rules/session { Review, Session }
import tape/published { halts_header }
import ../load { outcomes, phases, session_of }
import ../main { report_of }
import ./cases { Bid, Gap, Name, acme_opening, acme_tape, news_halts, quiet_after_limit, reopening }

with main

test "another instrument's record shows that the fifteen seconds have passed" {
  [acme, bolt] = session_of(quiet_after_limit).reviews else panic("there are two")
  expect acme.limit_count == 1 and acme.halts.map(halt => halt.start) == [15 * second + 1]
  expect bolt.limit_count == 0 and bolt.halts.is_empty()
  expect acme.comparison is none and acme.discrepancy_count == 0
}

test "an instrument's timeline doesn't depend on the others, or on how they're interleaved" (
  steps: List<(Name, Gap, Bid)>,
) {
  var now = 0, lines = List<(Name, Text)>()
  for name in Name.all {
    lines.push((name, "instrument,{name},\nband,0,{name},2,5\n"))
  }

  for (name, gap, bid) in steps {
    now += gap * gap * second
    lines.push((name, "quote,{now},{name},{bid},{bid + 1}\n"))
  }

  mixed = session_of(lines.map(line => line.1).join(""))
  for position, name in Name.all {
    alone =
      session_of(lines.filter(line => line.0 == name).map(line => line.1).join("") + "end,{now}\n")
    expect outline(alone.reviews[0]) == outline(mixed.reviews[position])
  }
}

// A review's states, without the line numbers of their quotes.
fn outline(review: Review) -> List<Text> {
  review.timeline.states.map(state => "{state.phase} {state.start} {state.cause.quote.time}")
}

// ACME's halt has this quote when it's five minutes old, and one with a price when it's ten.
fn session_with_quote_in_halt(prices: Str) -> Session {
  session_of(
    acme_tape(["quote,34516000000000,ACME,{prices}", "quote,34816000000000,ACME,101,101.04"]),
    "{halts_header}ACME,34216000000000,34816000000000,LULD\n",
  )
}

test "an empty quote doesn't reopen trading" {
  loaded = session_with_quote_in_halt(",")
  expect phases(loaded)
    == [(:limit(:up), 34_201 * second), (:halted, 34_216 * second), (:normal, 34_816 * second)]
  expect outcomes(loaded) == ["ACME matches"]
}

test "a quote with only one side does reopen trading" {
  loaded = session_with_quote_in_halt(each(",101", "101,"))
  expect phases(loaded).last() == (:normal, 34_516 * second)
  expect outcomes(loaded) == ["ACME end_differs"]
}

test "an empty quote resolves a limit state" {
  expect phases(session_of(acme_tape(["quote,34210000000000,ACME,,"])))
    == [(:limit(:up), 34_201 * second), (:normal, 34_210 * second)]
}

test "the order of a quote and a band with the same time can decide whether there's a halt" {
  (quote, band) = ("quote,34210000000000,ACME,106,106.04", "band,34210000000000,ACME,96,106")
  inside = "quote,34220000000000,ACME,101,101.04"
  quote_first = report_of("", acme_tape([quote, band, inside, reopening]), halts_header)
  expect quote_first.0 == 3
  expect quote_first.1 == "ACME,Not published,09:30:16.000000000,10:00:00.000000000,,,,,,3,\n"

  band_first = report_of("", acme_tape([band, quote, inside, reopening]), halts_header)
  expect band_first.0 == 0 and band_first.1.is_empty()
}

test "the fifteen seconds run during a halt of another kind" {
  tape = "{acme_opening}quote,34495000000000,ACME,105,105.04\n{reopening}\nend,57600000000000\n"
  (code, rows, _) = report_of("", tape, news_halts("34200000000000", "34500000000000"))
  expect code == 3 and rows == """
    ACME,Other kind,,,09:30:00.000000000,09:35:00.000000000,,,T1,,2
    ACME,Not published,09:35:10.000000000,10:00:00.000000000,,,,,,3,

    """
}
