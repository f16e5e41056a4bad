// The timelines that are rebuilt from a whole tape. src/rules/timeline.tests has those of a single
// instrument's records.
import market { second }
import rules/session { Review, Session }
import tape/published { halts_header }
import ../load { outcomes, phases, session_of }
import ../main
import ./cases { Bid, Gap, Name, acme_tape, quiet_after_limit }

with main

test "another instrument's record shows that the fifteen seconds have passed" {
  [acme, bolt] = session_of(quiet_after_limit).reviews else panic("there are two")
  expect acme.limit_count == 1 and acme.halts.map(halt => halt.start) == [15 * second + 1]
  expect bolt.limit_count == 0 and bolt.halts.is_empty()
  expect acme.comparison is none and acme.discrepancy_count == 0
}

test "an instrument's timeline doesn't depend on the others, or on how they're interleaved" (
  steps: List<(Name, Gap, Bid)>,
) {
  var now = 0, lines = List<(Name, Text)>()
  for name in Name.all {
    lines.push((name, "instrument,{name},\nband,0,{name},2,5\n"))
  }

  for (name, gap, bid) in steps {
    now += gap * gap * second
    lines.push((name, "quote,{now},{name},{bid},{bid + 1}\n"))
  }

  mixed = session_of(lines.map(line => line.1).join(""))
  for position, name in Name.all {
    alone =
      session_of(lines.filter(line => line.0 == name).map(line => line.1).join("") + "end,{now}\n")
    expect outline(alone.reviews[0]) == outline(mixed.reviews[position])
  }
}

// A review's states, without the line numbers of their quotes.
fn outline(review: Review) -> List<Text> {
  review.timeline.states.map(state => "{state.phase} {state.start} {state.cause.quote.time}")
}

// ACME's halt has this quote when it's five minutes old, and one with a price when it's ten.
fn session_with_quote_in_halt(prices: Str) -> Session {
  session_of(
    acme_tape(["quote,34516000000000,ACME,{prices}", "quote,34816000000000,ACME,101,101.04"]),
    "{halts_header}ACME,34216000000000,34816000000000,LULD\n",
  )
}

test "an empty quote doesn't reopen trading" {
  loaded = session_with_quote_in_halt(",")
  expect phases(loaded)
    == [(:limit(:up), 34_201 * second), (:halted, 34_216 * second), (:normal, 34_816 * second)]
  expect outcomes(loaded) == ["ACME matches"]
}

test "a quote with only one side does reopen trading" {
  loaded = session_with_quote_in_halt(each(",101", "101,"))
  expect phases(loaded).last() == (:normal, 34_516 * second)
  expect outcomes(loaded) == ["ACME end_differs"]
}

test "an empty quote resolves a limit state" {
  expect phases(session_of(acme_tape(["quote,34210000000000,ACME,,"])))
    == [(:limit(:up), 34_201 * second), (:normal, 34_210 * second)]
}
