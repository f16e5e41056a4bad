// The words that all the layers share: times, prices, and what a tape records.
pub module

import unicode

// A time in nanoseconds, since midnight or since 1970.
pub type Nanos = Int where it >= 0

pub const second = 1_000_000_000
pub const minute = 60 * second

// A time of 365 days or more counts from 1970, and a smaller one from midnight.
pub fn counts_from_1970(time: Nanos) -> Bool { time >= 365 * 24 * 60 * minute }

// No session runs for a week, so such a time is in another unit, as microseconds since 1970 are.
pub fn fits_neither_clock(time: Nanos) -> Bool {
  time >= 7 * 24 * 60 * minute and not counts_from_1970(time)
}

// How many nanoseconds a published time may be from the rebuilt one, and still agree with it.
pub type Tolerance = Int where 0 <= it <= 10 * second

pub type Price = Decimal(4)

// The best bid and ask. Either may be missing. `line` is where the tape has it.
pub data Quote { time: Nanos, line: Size, bid: Price?, ask: Price? }

pub fn Quote.has_price(self) -> Bool { @bid is not none or @ask is not none }

// The prices that trading has to stay between, from `time` until the next band.
pub data Band { time: Nanos, line: Size, lower: Price, upper: Price }

pub type Record = quote(Quote) | band(Band)

pub fn Record.time(self) -> Nanos {
  match self {
    :quote(quote) => quote.time
    :band(band) => band.time
  }
}

pub fn Record.line(self) -> Size {
  match self {
    :quote(quote) => quote.line
    :band(band) => band.line
  }
}

// What shows where a tape ends. Without an end line, it may be cut off.
pub type TapeEnd = end_line(Nanos) | latest_record(Nanos) | no_time

// How far the timelines run. On a tape with no time in it, they never leave 0.
pub fn TapeEnd.time(self) -> Nanos {
  match self {
    :end_line(time) | :latest_record(time) => time
    :no_time => 0
  }
}

pub data Instrument { symbol: Text, name: Text }

// A halt as the exchange published it. `end` is none if trading hadn't resumed. `line` is where
// the published file has it.
pub data PublishedHalt { line: Size, symbol: Text, start: Nanos, end: Nanos?, reason: Text }

// An exchange also halts for news and other reasons, which no tape of bands and quotes can show.
pub fn PublishedHalt.is_for_limit(self) -> Bool {
  (word, _) = unicode.split_prefix_where(@reason, letter => not letter.is_space())
  word.equals_no_case_ascii("LULD") or word.equals_no_case_ascii("LUDP")
}

// For the claims: whether a time is under 7 days from midnight, or 365 days or more from 1970.
pub spec fn fits_a_clock(time: Int) -> Bool {
  time < 604_800_000_000_000 or time >= 31_536_000_000_000_000
}

pub spec fn PublishedHalt.has_times_that_fit(self) -> Bool {
  fits_a_clock(@start) and (@end is not some(end) or fits_a_clock(end))
}

// For the claims: whether a halt's times count the same way as the tape's end.
pub spec fn PublishedHalt.is_on_clock_of(self, tape_end: TapeEnd) -> Bool {
  is_dated = tape_end.time() >= 31_536_000_000_000_000
  tape_end is :no_time
    or ((@start >= 31_536_000_000_000_000) == is_dated
      and (@end is not some(end) or (end >= 31_536_000_000_000_000) == is_dated))
}
