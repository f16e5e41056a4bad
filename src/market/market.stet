// The words that all the layers share: times, prices, and what a tape records.
pub module

import unicode

// A time in nanoseconds, since midnight or since 1970. clocks.stet tells which.
pub type Nanos = Int where it >= 0

pub const second = 1_000_000_000
pub const minute = 60 * second

// How many nanoseconds a published time may be from the rebuilt one, and still agree with it.
pub type Tolerance = Int where 0 <= it <= 10 * second

pub type Price = Decimal(4)

// The best bid and ask. Either may be missing. `line` is where the tape has it.
pub data Quote { time: Nanos, line: Size, bid: Price?, ask: Price? }

pub fn Quote.has_price(self) -> Bool { @bid is not none or @ask is not none }

// The prices that trading has to stay between, from `time` until the next band.
pub data Band { time: Nanos, line: Size, lower: Price, upper: Price }

pub type Record = quote(Quote) | band(Band)

pub fn Record.time(self) -> Nanos {
  match self {
    :quote(quote) => quote.time
    :band(band) => band.time
  }
}

pub fn Record.line(self) -> Size {
  match self {
    :quote(quote) => quote.line
    :band(band) => band.line
  }
}

// What shows where a tape ends. Without an end line, it may be cut off.
pub type TapeEnd = end_line(Nanos) | latest_record(Nanos) | no_time

// How far the timelines run. On a tape with no time in it, they never leave 0.
pub fn TapeEnd.time(self) -> Nanos {
  match self {
    :end_line(time) | :latest_record(time) => time
    :no_time => 0
  }
}

pub data Instrument { symbol: Text, name: Text }

// A halt as the exchange published it. `end` is none if trading hadn't resumed. `line` is where
// the published file has it.
pub data PublishedHalt { line: Size, symbol: Text, start: Nanos, end: Nanos?, reason: Text }

// An exchange also halts for news and other reasons, which no tape of bands and quotes can show.
pub fn PublishedHalt.is_for_limit(self) -> Bool {
  (word, _) = unicode.split_prefix_where(@reason, letter => not letter.is_space())
  word.equals_no_case_ascii("LULD") or word.equals_no_case_ascii("LUDP")
}
