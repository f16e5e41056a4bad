// A small session for the screen's tests.
import market { Band, Instrument, Price, PublishedHalt, Quote, Record, minute, second }
import rules/session { Replay, Session }

const opening = 570 * minute

pub fn quote(seconds: Int, line: Size, bid: Price?, ask: Price?) -> Record {
  :quote(Quote { time: opening + seconds * second, line, bid, ask })
}

pub fn band(seconds: Int, line: Size, lower: Price, upper: Price) -> Record {
  :band(Band { time: opening + seconds * second, line, lower, upper })
}

pub fn halt(symbol: Str, start: Int, end: Int?, reason: Str) -> PublishedHalt {
  PublishedHalt {
    line: 0,
    symbol,
    start: opening + start * second,
    end: end.map(at => opening + at * second),
    reason,
  }
}

// It runs from 09:30 to 10:30. ACME halts twice, BOLT only trades normally, and the rest are
// silent.
pub fn small_session(has_published: Bool = true) -> Session {
  var replay = Replay.new()
  for (symbol, name) in [
    ("ACME", "Acme Industries"),
    ("BOLT", "Bolt Motors"),
    ("NES", "Nestlé"),
    ("A", "Agile Technologies Worldwide"),
  ] {
    replay.add_instrument(Instrument { symbol, name })
  }

  for record in [
    band(0, 5, 95, 105),
    quote(0, 6, 99.99, 100.01),
    quote(300, 7, 105, 105.02),
    quote(304, 8, 104.5, 104.6),
    quote(600, 9, none, 95),
    quote(920, 10, 96, 96.125),
    band(2400, 11, 86, 96),
    quote(2715, 12, 90, 91),
  ] {
    replay.apply(0, record)
  }

  replay.apply(1, quote(0, 13, 10, 11))
  published = [
    halt("ACME", 615, 920, "LULD"),
    halt("ACME", 1500, 1800, "T1"),
    halt("ACME", 2417, 2715, "LULD"),
    halt("ZED", 1, 2, "T1"),
  ]
  replay.finish(
    :end_line(opening + 60 * minute),
    if has_published { some(copy published[..]) } else { none },
  )
}

// Only ACME, for the same hour unless it's given another `end` in seconds.
pub fn acme_session(
  records: [Record],
  take published: List<PublishedHalt>? = none,
  end: Int = 3600,
) -> Session {
  var replay = Replay.new()
  replay.add_instrument(Instrument { symbol: "ACME", name: "Acme Industries" })
  for record in records { replay.apply(0, record) }
  replay.finish(:end_line(opening + end * second), published)
}
