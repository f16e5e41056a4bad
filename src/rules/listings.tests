// Builds sessions from records, for the tests that don't start from files.
pub module

import market { Band, Instrument, Nanos, PublishedHalt, Quote, Record, Tolerance }
import ./session { Replay, Session }

// An instrument, and all of its records.
pub data Listing { symbol: Text, name: Text = "", records: List<Record> = [] }

// The tape has an end line, at `end`.
pub fn session_from(
  listings: [Listing],
  end: Nanos = 0,
  take published: List<PublishedHalt>? = none,
  tolerance: Tolerance = 0,
) -> Session {
  var replay = Replay.new()
  for position, listing in listings {
    replay.add_instrument(Instrument { symbol: listing.symbol, name: listing.name })
    for record in listing.records { replay.apply(position, record) }
  }

  replay.finish(:end_line(end), published, tolerance)
}

// An instrument that's limit up from `start`, and is never quoted again.
pub fn stuck_at_limit(symbol: Str, start: Nanos = 0) -> Listing {
  Listing {
    symbol,
    records: [
      :band(Band { time: start, line: 2, lower: 1, upper: 2 }),
      :quote(Quote { time: start, line: 3, bid: 2, ask: 3 }),
    ],
  }
}
