// A small session for the screen's tests.
import market { Band, Price, PublishedHalt, Quote, Record, minute, second }
import rules/listings { Listing, session_from }
import rules/session { Session }

const opening = 570 * minute

pub fn quote(seconds: Int, line: Size, bid: Price?, ask: Price?) -> Record {
  :quote(Quote { time: opening + seconds * second, line, bid, ask })
}

pub fn band(seconds: Int, line: Size, lower: Price, upper: Price) -> Record {
  :band(Band { time: opening + seconds * second, line, lower, upper })
}

pub fn halt(symbol: Str, start: Int, end: Int?, reason: Str) -> PublishedHalt {
  PublishedHalt {
    line: 0,
    symbol,
    start: opening + start * second,
    end: end.map(at => opening + at * second),
    reason,
  }
}

fn acme(records: [Record]) -> Listing {
  Listing { symbol: "ACME", name: "Acme Industries", records }
}

// It runs from 09:30 to 10:30. ACME halts twice, BOLT only trades normally, and the rest are
// silent.
pub fn small_session(has_published: Bool = true) -> Session {
  listings = [
    acme([
      band(0, 5, 95, 105),
      quote(0, 6, 99.99, 100.01),
      quote(300, 7, 105, 105.02),
      quote(304, 8, 104.5, 104.6),
      quote(600, 9, none, 95),
      quote(920, 10, 96, 96.125),
      band(2400, 11, 86, 96),
      quote(2715, 12, 90, 91),
    ]),
    Listing { symbol: "BOLT", name: "Bolt Motors", records: [quote(0, 13, 10, 11)] },
    Listing { symbol: "NES", name: "Nestlé" },
    Listing { symbol: "A", name: "Agile Technologies Worldwide" },
  ]
  published: List<PublishedHalt> = [
    halt("ACME", 615, 920, "LULD"),
    halt("ACME", 1500, 1800, "T1"),
    halt("ACME", 2417, 2715, "LULD"),
    halt("ZED", 1, 2, "T1"),
  ]
  session_from(listings, opening + 60 * minute, if has_published { some(published) } else { none })
}

// Only ACME, for the same hour unless it's given another `end` in seconds.
pub fn acme_session(
  records: [Record],
  take published: List<PublishedHalt>? = none,
  end: Int = 3600,
) -> Session {
  session_from([acme(records)], opening + end * second, published)
}
