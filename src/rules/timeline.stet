// Rebuilds one instrument's states from its bands and quotes. It takes a record at a time and keeps
// only the states, so a tape doesn't have to fit in memory.
pub module

import market { Band, Nanos, Quote, Record, minute, second }

// How long a limit state may stay unresolved.
pub const limit_time = 15 * second
pub const shortest_halt = 5 * minute

pub type Side = up | down
pub type Phase = normal | limit(Side) | halted

// The quote and the band that are in force at some point on the tape.
pub data Book { quote: Quote, band: Band? }

pub fn Book.is_at_limit(self, side: Side) -> Bool {
  band = @band else return false
  match side {
    :up => @quote.bid is some(bid) and bid >= band.upper
    :down => @quote.ask is some(ask) and ask <= band.lower
  }
}

// The phase that trading begins in with this book.
fn Book.phase(self) -> Phase {
  if @is_at_limit(:up) {
    :limit(:up)
  } else if @is_at_limit(:down) {
    :limit(:down)
  } else {
    :normal
  }
}

// A state lasts until the next one starts, so two can't overlap. `cause` is the book that began it.
// For a halt, that's the one that began its limit state.
pub data State { phase: Phase, start: Nanos, cause: Book }

fn State.is_ended_by(self, record: Record, book: Book) -> Bool {
  match @phase {
    :normal => book.phase() != :normal
    :limit(side) => not book.is_at_limit(side)
    :halted => record is :quote(quote) and quote.time - @start >= shortest_halt
  }
}

// The states begin at the instrument's first quote. `now` is how far the replay has come.
pub type Timeline {
  pub readonly states: List<State> = [],
  pub readonly now: Nanos = 0,
  quote: Quote? = none,
  band: Band? = none,
}

pub fn Timeline.new() -> Timeline { Timeline {} }

// Lets time pass with no new record, which turns a limit state into a halt once it's due.
pub fn Timeline.advance(edit self, time: Nanos) {
  require time >= @now

  if @states.last() is some(last) and last.phase is :limit(_) and time - last.start >= limit_time {
    @states.push(State { phase: :halted, start: last.start + limit_time, cause: last.cause })
  }

  @now = time
}

pub fn Timeline.apply(edit self, record: Record) {
  require record.time() >= @now

  // This comes first, so a record at exactly fifteen seconds is too late to prevent the halt.
  @advance(record.time())
  match record {
    :quote(quote) => @quote = quote
    :band(band) => @band = band
  }

  quote = @quote else return
  book = Book { quote, band: @band }
  if @states.last() is some(last) and not last.is_ended_by(record, book) { return }
  @states.push(State { phase: book.phase(), start: @now, cause: book })
}

// Returns none for the last state, which is still going on where the tape ends.
pub fn Timeline.end_of(self, index: Size) -> Nanos? { @states.get(index + 1)?.start }
