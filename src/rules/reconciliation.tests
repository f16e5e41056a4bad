import market { second }
import ./listings { session_from, stuck_at_limit }
import ./session { Session }

// Each of these symbols halts at 15 seconds, and is still halted when the tape ends at 100.
fn halted_session(symbols: [Text], take published: List<PublishedHalt>?) -> Session {
  session_from(symbols.map(symbol => stuck_at_limit(symbol)), 100 * second, published, second)
}

fn halt_at(line: Size, symbol: Str, seconds: Int, reason: Str = "LULD") -> PublishedHalt {
  PublishedHalt { line, symbol, start: seconds * second, end: none, reason }
}

// Each row's symbol, verdict and published line.
fn outline(loaded: Session) -> List<Text> {
  loaded.reconciliation.rows.map(row => {
    "{row.symbol} {row.verdict} {row.halts.published()?.line else 0}"
  })
}

test "rows with one start go by the symbol's bytes, then rebuilt first, then by published line" {
  loaded = halted_session(
    ["É", "a", "B"],
    [
      halt_at(2, "B", 15, "T1"),
      halt_at(3, "Z", 15, "T1"),
      halt_at(4, "B", 15, "H10"),
      halt_at(5, "Z", 15),
      halt_at(6, "B", 16),
      halt_at(7, "É", 14),
      halt_at(8, "b", 14),
      halt_at(9, "A", 101),
    ],
  )
  expect outline(loaded) == [
    "b not_on_tape 8",
    "B within_tolerance 6",
    "B other_kind 2",
    "B other_kind 4",
    "Z not_on_tape 3",
    "Z not_on_tape 5",
    "a not_published 0",
    "É within_tolerance 7",
    "A not_on_tape 9",
  ]
  expect loaded.reconciliation.counts == Counts { agreed: 2, discrepancies: 1, unchecked: 6 }
}

test "without published halts there are no rows, but with an empty list the rebuilt ones have theirs" {
  expect outline(halted_session(["A"], none)).is_empty()
  expect outline(halted_session(["A"], [])) == ["A not_published 0"]
}

type Name = a | b | c
type Start = Int where 13 <= it <= 17

test "each halt is in one row, with its comparison's verdict, and the counts add up" (
  drawn: List<(Name, Start, Bool)>,
) {
  var published = List<PublishedHalt>()
  for line, (name, start, is_news) in drawn {
    published.push(halt_at(line, name.name, start, if is_news { "T1" } else { "LULD" }))
  }

  loaded = halted_session(["c", "a"], published)
  Reconciliation { rows, counts } = loaded.reconciliation
  expect rows.filter_map(row => row.halts.published()).sorted_by(halt => halt.line) == published
  expect rows.filter(row => row.halts.rebuilt() is not none).map(row => row.symbol) == ["a", "c"]
  for row in rows {
    expect (row.verdict is :not_on_tape) == (row.symbol == "b")
    place = row.place else continue
    review = loaded.reviews[place.review]
    expect review.instrument.symbol == row.symbol
    expect verdict_of((review.comparison else [])[place.row], 100 * second, second) == row.verdict
  }

  expect counts.agreed + counts.discrepancies + counts.unchecked == rows.size
  expect counts.discrepancies == loaded.reviews.sum(review => review.discrepancy_count)
}
