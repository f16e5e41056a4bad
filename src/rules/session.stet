// Replays a whole tape, and holds the outcome for each instrument. It's all settled before the
// first instrument is picked, so the order of review can't affect it.
pub module

import market { Instrument, Nanos, PublishedHalt, Record, TapeEnd, Tolerance }
import market/clocks { halt_is_on_clock_of }
import ./comparison { ComparisonRow }
import ./excuses { has_right_excuse }
import ./pairing { has_right_partner }
import ./rebuilt { RebuiltHalt }
import ./reconciliation { Reconciliation, reconcile }
import ./timeline { Timeline }
import ./verdicts { verdict_of }

// `comparison` is none if no published halts were given.
pub data Review {
  instrument: Instrument,
  timeline: Timeline,
  limit_count: Size,
  halts: List<RebuiltHalt>,
  comparison: List<ComparisonRow>?,
  discrepancy_count: Size,
}

// `has_published` says whether a file of published halts was given, even one with no halts in it.
// `unknown_symbols` have published halts, but aren't on the tape.
pub data Session {
  reviews: List<Review>,
  end: TapeEnd,
  tolerance: Tolerance,
  has_published: Bool,
  unknown_symbols: List<Text>,
  reconciliation: Reconciliation,
}

// The terms below are for the claims.

// Whether a review has the timeline that was replayed, run on to the tape's end, and its counts.
spec fn is_finished(review: Review, replayed: Timeline, end: Nanos) -> Bool {
  review.timeline.now == end
    and review.timeline.records == replayed.records
    and replayed.states.is_prefix_of(review.timeline.states)
    and rebuilt.are_halts_of(review.halts, review.timeline)
    and review.limit_count == review.timeline.states.count(state => state.phase is :limit(_))
}

// Whether a review compares its halts with just these published ones, in order of start, and counts
// what's flagged.
spec fn is_compared(
  review: Review,
  published: [PublishedHalt],
  end: Nanos,
  tolerance: Tolerance,
) -> Bool {
  review.comparison is some(rows)
    and comparison.has_each_once(rows, review.halts, published)
    and (every i in 1..rows.size { rows[i - 1].start() <= rows[i].start() })
    and (every row in rows { has_right_excuse(row, published, end) })
    and (every row in rows { has_right_partner(row, review.halts, published, end) })
    and review.discrepancy_count
      == rows.count(row => verdict_of(row, end, tolerance).is_discrepancy())
}

spec fn has_own_halts(
  review: Review,
  published: List<PublishedHalt>?,
  end: Nanos,
  tolerance: Tolerance,
) -> Bool {
  halts = published else return review.comparison is none and review.discrepancy_count == 0
  is_compared(review, halts.filter(halt => halt.symbol == review.instrument.symbol), end, tolerance)
}

// Whether each published halt is in its own instrument's comparison and no other's, or else has its
// symbol named as unknown.
pub spec fn Session.compares_with(self, published: List<PublishedHalt>?) -> Bool {
  @has_published == (published is not none)
    and (every review in @reviews { has_own_halts(review, published, @end.time(), @tolerance) })
    and every symbol: Text {
      @unknown_symbols.has(symbol)
        == (published is some(halts)
          and (any halt in halts { halt.symbol == symbol })
          and every review in @reviews { review.instrument.symbol != symbol })
    }
}

// Whether the session's rows have each row of each comparison, and each published halt of an
// unknown symbol.
pub spec fn Session.is_reconciled_with(self, published: List<PublishedHalt>?) -> Bool {
  strays = (published else []).filter(halt => @unknown_symbols.has(halt.symbol))
  @reconciliation.is_of(@reviews, strays, @end.time(), @tolerance)
}

pub type Replay {
  pub readonly instruments: List<Instrument> = [],
  pub readonly timelines: List<Timeline> = [],
}
  claim @instruments.size == @timelines.size

pub fn Replay.new() -> Replay { Replay {} }

pub fn Replay.add_instrument(edit self, take instrument: Instrument) {
  @instruments.push(instrument)
  @timelines.push(Timeline.new())
}

// `position` counts the instruments from 0, in the order that they were added.
pub fn Replay.apply(edit self, position: Size, record: Record) {
  proved require position < @timelines.size and @timelines[position].now <= record.time()
  claim @timelines[position].now == record.time()

  claim @timelines[position].records == (old @timelines)[position].records + [record]
  claim @instruments == old @instruments

  // One instrument's record never changes another's timeline.
  claim @timelines.size == old @timelines.size
  claim every other in 0..@timelines.size {
    other == position or identical(@timelines[other], (old @timelines)[other])
  }

  @timelines[position].apply(record)
}

// `end` is where the tape ends, which can't be before any of its records.
pub fn Replay.finish(
  take self,
  end: TapeEnd,
  take published: List<PublishedHalt>?,
  tolerance: Tolerance = 0,
) -> Session {
  proved require every timeline in @timelines { timeline.now <= end.time() }

  // Halts on one clock are never compared with a tape on the other.
  proved require if published is some(halts) {
    every halt in halts { halt_is_on_clock_of(halt, end) }
  }

  claim result.end == end and result.tolerance == tolerance
  claim result.reviews.size == (old self).instruments.size
  claim every position, review in result.reviews {
    review.instrument == (old self).instruments[position]
      and is_finished(review, (old self).timelines[position], end.time())
  }

  claim result.compares_with(old published)
  claim result.is_reconciled_with(old published)

  by_symbol = (published else []).group_by(halt => halt.symbol)
  var reviews = List<Review>()
  for position, instrument in @instruments {
    invariant reviews.size == position
    invariant every at, review in reviews {
      review.instrument == @instruments[at] and is_finished(review, @timelines[at], end.time())
    }

    invariant every review in reviews { has_own_halts(review, published, end.time(), tolerance) }

    own_halts = by_symbol.get(instrument.symbol) else []
    prove if published is some(halts) {
      own_halts == halts.filter(halt => halt.symbol == instrument.symbol)
    }

    given = if published is none { none } else { some(own_halts) }
    reviews.push(review_of(instrument, @timelines[position], end.time(), given, tolerance))
  }

  unknown = unknown_symbols(published else [], @instruments)
  strays = halts_of(unknown, published else [])
  reconciled = reconcile(reviews, strays, end.time(), tolerance)
  Session {
    reviews,
    end,
    tolerance,
    has_published: published is not none,
    unknown_symbols: unknown,
    reconciliation: reconciled,
  }
}

fn unknown_symbols(published: [PublishedHalt], instruments: [Instrument]) -> List<Text> {
  claim every symbol: Text {
    result.has(symbol)
      == ((any halt in published { halt.symbol == symbol })
        and every instrument in instruments { instrument.symbol != symbol })
  }

  known = Set.of(instruments.map(instrument => instrument.symbol))
  prove every symbol: Text {
    known.has(symbol) == any instrument in instruments { instrument.symbol == symbol }
  }

  var unknown = Set<Text>()
  for at, halt in published {
    invariant every symbol: Text {
      unknown.has(symbol)
        == (not known.has(symbol) and any earlier in published[..at] { earlier.symbol == symbol })
    }

    if not known.has(halt.symbol) { unknown.add(halt.symbol) }
  }

  prove every symbol: Text { unknown.keys().has(symbol) == unknown.has(symbol) }
  symbols = unknown.keys().sorted()
  prove every symbol: Text { symbols.has(symbol) == unknown.has(symbol) }
  symbols
}

fn halts_of(symbols: [Text], published: [PublishedHalt]) -> List<PublishedHalt> {
  claim result == published.filter(halt => symbols.has(halt.symbol))

  wanted = Set.of(symbols)
  published.filter(halt => wanted.has(halt.symbol))
}

fn review_of(
  take instrument: Instrument,
  take timeline: Timeline,
  end: Nanos,
  published: List<PublishedHalt>?,
  tolerance: Tolerance,
) -> Review {
  claim result.instrument == old instrument and is_finished(result, old timeline, end)
  claim if published is some(theirs) {
    is_compared(result, theirs, end, tolerance)
  } else {
    result.comparison is none and result.discrepancy_count == 0
  }

  timeline.advance(end)
  halts = rebuilt.rebuilt_halts(timeline)
  rows = published.map(theirs => comparison.compare(halts, theirs, end))
  Review {
    instrument,
    limit_count: timeline.states.count(state => state.phase is :limit(_)),
    discrepancy_count: if rows is some(all) {
      all.count(row => verdict_of(row, end, tolerance).is_discrepancy())
    } else {
      0
    },
    timeline,
    halts,
    comparison: rows,
  }
}
