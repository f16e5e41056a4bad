// Replays a whole tape, and holds the outcome for each instrument. It's all settled before the
// first instrument is picked, so the order of review can't affect it.
pub module

import market { Instrument, Nanos, PublishedHalt, Record }
import ./comparison { RebuiltHalt, Row }
import ./timeline { Timeline }

// `comparison` is none if no published halts were given.
pub data Review {
  instrument: Instrument,
  timeline: Timeline,
  limit_count: Size,
  halts: List<RebuiltHalt>,
  comparison: List<Row>?,
  discrepancy_count: Size,
}

// `unknown_symbols` have published halts, but aren't on the tape.
pub data Session { reviews: List<Review>, end: Nanos, unknown_symbols: List<Text> }

pub type Replay { instruments: List<Instrument> = [], timelines: List<Timeline> = [] }
  claim @instruments.size == @timelines.size

pub fn Replay.new() -> Replay { Replay {} }

pub fn Replay.add_instrument(edit self, take instrument: Instrument) {
  @instruments.push(instrument)
  @timelines.push(Timeline.new())
}

// `position` counts the instruments from 0, in the order that they were added.
pub fn Replay.apply(edit self, position: Size, record: Record) {
  require position < @timelines.size

  // One instrument's record never changes another's timeline.
  claim @timelines.size == old @timelines.size
  claim every other in 0..@timelines.size {
    other == position or identical(@timelines[other], (old @timelines)[other])
  }

  @timelines[position].apply(record)
}

// `end` is where the tape ends, which can't be before any of its records.
pub fn Replay.finish(take self, end: Nanos, take published: List<PublishedHalt>?) -> Session {
  var by_symbol = Map<Text, List<PublishedHalt>>(), reviews = List<Review>()
  if published is some(halts) {
    for halt in halts { by_symbol.get_or_insert(halt.symbol, []).push(halt) }
  }

  for position, instrument in @instruments {
    own_halts = by_symbol.swap_remove(instrument.symbol) else []
    given = if published is none { none } else { some(own_halts) }
    reviews.push(review(instrument, @timelines[position], end, given))
  }

  Session { reviews, end, unknown_symbols: by_symbol.keys().sorted() }
}

fn review(
  take instrument: Instrument,
  take timeline: Timeline,
  end: Nanos,
  published: List<PublishedHalt>?,
) -> Review {
  timeline.advance(end)
  halts = comparison.rebuilt_halts(timeline)
  rows = published.map(theirs => comparison.compare(halts, theirs, end))
  Review {
    instrument,
    limit_count: timeline.states.count(state => state.phase is :limit(_)),
    discrepancy_count: if rows is some(all) {
      all.count(row => row.verdict(end).is_discrepancy)
    } else {
      0
    },
    timeline,
    halts,
    comparison: rows,
  }
}
