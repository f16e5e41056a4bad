// Gathers every halt of a session into one list, for the session page and the report.
pub module

import market { Nanos, PublishedHalt, Tolerance }
import ./comparison { ComparisonRow }
import ./session { Review }
import ./verdicts { Verdict, verdict_of }

// An instrument's position in the session, and that of a row in its comparison.
pub data Place { review: Size, row: Size }

// `place` is none if the tape lacks the symbol.
pub data SessionRow { symbol: Text, halts: ComparisonRow, verdict: Verdict, place: Place? }

pub data Counts { agreed: Size, discrepancies: Size, unchecked: Size }

pub data Reconciliation { rows: List<SessionRow>, counts: Counts }

// The terms below are for the claims.

spec fn row_at(reviews: [Review], place: Place) -> ComparisonRow? {
  review = try reviews.get(place.review)
  rows = try review.comparison
  rows.get(place.row)
}

// Whether a row says just what its instrument's comparison does, or else that it's not on the tape.
spec fn is_faithful(row: SessionRow, reviews: [Review], end: Nanos, tolerance: Tolerance) -> Bool {
  if row.place is some(place) {
    row_at(reviews, place) == row.halts
      and row.symbol == reviews[place.review].instrument.symbol
      and row.verdict == verdict_of(row.halts, end, tolerance)
  } else {
    row.halts is :only_published(halt) and row.symbol == halt.symbol and row.verdict is :not_on_tape
  }
}

// Whether the rows are those of the comparisons and one for each stray halt, each exactly once.
pub spec fn Reconciliation.is_of(
  self,
  reviews: [Review],
  strays: [PublishedHalt],
  end: Nanos,
  tolerance: Tolerance,
) -> Bool {
  (every row in @rows { is_faithful(row, reviews, end, tolerance) })
    and (every place: Place {
      @rows.count(row => row.place == place) == Int(row_at(reviews, place) is not none)
    })
    and (every halt: PublishedHalt {
      @rows.count(row => row.place is none and row.halts.published() == halt)
        == strays.count(each => each == halt)
    })
    and (every i in 1..@rows.size { @rows[i - 1].halts.start() <= @rows[i].halts.start() })
    and @counts.agreed == @rows.count(row => row.verdict.standing is :agreed)
    and @counts.discrepancies == @rows.count(row => row.verdict.standing is :discrepancy)
    and @counts.unchecked == @rows.count(row => row.verdict.standing is :unchecked)
}

// `strays` are the published halts of symbols that the tape lacks.
pub fn reconcile(
  reviews: [Review],
  strays: [PublishedHalt],
  end: Nanos,
  tolerance: Tolerance,
) -> Reconciliation {
  claim result.is_of(reviews, strays, end, tolerance)

  var rows = List<SessionRow>()
  for position, review in reviews {
    invariant every row in rows {
      row.place is not none and is_faithful(row, reviews, end, tolerance)
    }

    invariant every place: Place {
      rows.count(row => row.place == place)
        == Int(row_at(reviews, place) is not none and place.review < position)
    }

    compared = review.comparison else continue
    for index, halts in compared {
      invariant every row in rows {
        row.place is not none and is_faithful(row, reviews, end, tolerance)
      }

      invariant every place: Place {
        rows.count(row => row.place == place) == Int(
          row_at(reviews, place) is not none
            and (place.review < position or (place.review == position and place.row < index))
        )
      }

      rows.push(SessionRow {
        symbol: review.instrument.symbol,
        halts,
        verdict: verdict_of(halts, end, tolerance),
        place: Place { review: position, row: index },
      })
    }
  }

  for at, halt in strays {
    invariant every row in rows { is_faithful(row, reviews, end, tolerance) }
    invariant every place: Place {
      rows.count(row => row.place == place) == Int(row_at(reviews, place) is not none)
    }

    invariant every stray: PublishedHalt {
      rows.count(row => row.place is none and row.halts.published() == stray)
        == strays[..at].count(each => each == stray)
    }

    rows.push(SessionRow {
      symbol: halt.symbol,
      halts: :only_published(halt),
      verdict: :not_on_tape,
      place: none,
    })
  }

  rows.sort_by(row => (row.halts.start(), row.symbol[..], tie_break(row.halts)))
  counts = Counts {
    agreed: rows.count(row => row.verdict.standing is :agreed),
    discrepancies: rows.count(row => row.verdict.standing is :discrepancy),
    unchecked: rows.count(row => row.verdict.standing is :unchecked),
  }

  Reconciliation { rows, counts }
}

// Of a symbol's rows with one start, only one can have a rebuilt halt. It goes before any line.
fn tie_break(halts: ComparisonRow) -> Int {
  if halts is :only_published(halt) { halt.line } else { -1 }
}
