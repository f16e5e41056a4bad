// The two clocks that a file's times can be on. A time under 7 days counts from midnight, and one
// of 365 days or more counts from 1970. All of a session's times have to be on the same clock.
pub module

import ./market { Nanos, PublishedHalt, TapeEnd, minute }

const day = 24 * 60 * minute

fn counts_from_1970(time: Nanos) -> Bool { time >= 365 * day }

// No session runs for a week, so such a time is in another unit, as microseconds since 1970 are.
pub fn fits_neither_clock(time: Nanos) -> Bool { time >= 7 * day and not counts_from_1970(time) }

// All of a tape's times count the same way, so its end can stand for them. A tape with no time in
// it clashes with nothing.
pub fn clashes_with_tape(time: Nanos, end: TapeEnd) -> Bool {
  end is not :no_time and counts_from_1970(time) != counts_from_1970(end.time())
}

// The terms below are for the claims. They spell out their own numbers, so that a slip in the code
// above can't change them too.

spec fn is_from_1970(time: Int) -> Bool { time >= 31_536_000_000_000_000 }

pub spec fn fits_a_clock(time: Int) -> Bool { time < 604_800_000_000_000 or is_from_1970(time) }

pub spec fn is_same_clock(a: Int, b: Int) -> Bool { is_from_1970(a) == is_from_1970(b) }

pub spec fn halt_fits_a_clock(halt: PublishedHalt) -> Bool {
  fits_a_clock(halt.start) and (halt.end is not some(end) or fits_a_clock(end))
}

// Whether a halt's times count the same way as the tape's end, unless the tape has no time.
pub spec fn halt_is_on_clock_of(halt: PublishedHalt, tape_end: TapeEnd) -> Bool {
  tape_end is :no_time
    or (is_same_clock(halt.start, tape_end.time())
      and (halt.end is not some(end) or is_same_clock(end, tape_end.time())))
}
