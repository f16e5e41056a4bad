// Rebuilds one instrument's states from its bands and quotes. It takes a record at a time and keeps
// only the states, so a tape doesn't have to fit in memory.
pub module

import market { Band, Nanos, Quote, Record, minute, second }

// How long a limit state may stay unresolved.
pub const limit_time = 15 * second
pub const shortest_halt = 5 * minute

pub type Side = up | down
pub type Phase = normal | limit(Side) | halted

// The quote and the band that are in force at some point on the tape.
pub data Book { quote: Quote, band: Band? }

pub fn Book.is_at_limit(self, side: Side) -> Bool {
  band = @band else return false
  match side {
    :up => @quote.bid is some(bid) and bid >= band.upper
    :down => @quote.ask is some(ask) and ask <= band.lower
  }
}

// The line of the record that left this book in force, which is the later of its two.
pub fn Book.line(self) -> Size {
  if @band is some(band) { max(band.line, @quote.line) } else { @quote.line }
}

// The phase that trading begins in with this book.
fn Book.phase(self) -> Phase {
  if @is_at_limit(:up) {
    :limit(:up)
  } else if @is_at_limit(:down) {
    :limit(:down)
  } else {
    :normal
  }
}

// A state lasts until the next one starts, so two can't overlap. `cause` is the book that began it.
// For a halt, that's the one that began its limit state.
pub data State { phase: Phase, start: Nanos, cause: Book }

fn State.is_ended_by(self, record: Record, book: Book) -> Bool {
  match @phase {
    :normal => book.phase() != :normal
    :limit(side) => not book.is_at_limit(side)
    :halted =>
      record is :quote(quote) and quote.has_price() and quote.time - @start >= shortest_halt
  }
}

// The terms below are for the claims. They spell out their own numbers and comparisons, so that a
// slip in the code above can't change them too.

spec fn touches(book: Book, side: Side) -> Bool {
  book.band is some(band) and match side {
    :up => book.quote.bid is some(bid) and not bid < band.upper
    :down => book.quote.ask is some(ask) and not band.lower < ask
  }
}

spec fn is_empty(quote: Quote) -> Bool { quote.bid is none and quote.ask is none }

// Whether trading may be in this phase while this book is in force.
spec fn fits(phase: Phase, book: Book) -> Bool {
  match phase {
    :normal => not touches(book, :up) and not touches(book, :down)
    :limit(side) => touches(book, side)
    :halted => true
  }
}

spec fn may_follow(earlier: State, later: State) -> Bool {
  lasted = later.start - earlier.start
  lasted >= 0 and match earlier.phase {
    :normal => later.phase is :limit(_)
    :limit(side) => if later.phase is :halted {
      lasted == 15_000_000_000 and later.cause == earlier.cause
    } else {
      lasted < 15_000_000_000 and not touches(later.cause, side)
    }
    :halted => later.phase != :halted
      and lasted >= 300_000_000_000
      and later.start == later.cause.quote.time
      and not is_empty(later.cause.quote)
  }
}

// The book just after a record, and the position of the state that the record left in force.
data Sighting { time: Nanos, book: Book, state: Size }

// The states begin at the instrument's first quote. `now` is how far the replay has come.
// `records` has all that were applied, for claims about which of them reach this timeline.
pub type Timeline {
  pub readonly states: List<State> = [],
  pub readonly now: Nanos = 0,
  pub readonly records: ProofOnly<List<Record>> = proof_only([]),
  quote: Quote? = none,
  band: Band? = none,
  seen: ProofOnly<List<Sighting>> = proof_only([]),
}
  // The states are in order. Each halt comes straight after a limit state that lasted exactly
  // fifteen seconds, and no limit state lasts that long without one.
  claim every i in 1..@states.size { may_follow(@states[i - 1], @states[i]) }
  claim if @states.first() is some(first) { first.phase != :halted }
  claim if @states.last() is some(last) and last.phase is :limit(_) {
    @now - last.start < 15_000_000_000
  }
  claim every state in @states { state.start <= @now and fits(state.phase, state.cause) }

  // Every record fits the state that it falls in. So a limit state was unresolved throughout, and
  // normal trading hides no limit.
  claim every sighting in @seen {
    sighting.state < @states.size
      and fits(@states[sighting.state].phase, sighting.book)
      and @states[sighting.state].start <= sighting.time <= @now
      and (sighting.state + 1 == @states.size or sighting.time <= @states[sighting.state + 1].start)
  }

  // No quote with a price falls in a halt that's five minutes old. So the first such quote ends it.
  claim every sighting in @seen {
    if @states.get(sighting.state) is some(state) and state.phase is :halted {
      is_empty(sighting.book.quote) or sighting.book.quote.time - state.start < 300_000_000_000
    }
  }
  claim if @quote is some(quote) and @states.last() is some(last) and last.phase is :halted {
    is_empty(quote) or quote.time - last.start < 300_000_000_000
  }
  claim if @quote is some(quote) { quote.time <= @now }

pub fn Timeline.new() -> Timeline {
  claim result.states.is_empty() and result.now == 0 and result.records.size == 0
  claim result.quote is none and result.band is none

  Timeline {}
}

// Lets time pass with no new record, which turns a limit state into a halt once it's due.
pub fn Timeline.advance(edit self, time: Nanos) {
  require time >= @now
  claim @now == time and @quote == old @quote and @band == old @band and @seen == old @seen
  claim @records == old @records
  claim @states == old @states
    or (@states.last() is some(last) and last.phase is :halted and @states == old @states + [last])

  if @states.last() is some(last) and last.phase is :limit(_) and time - last.start >= limit_time {
    @states.push(State { phase: :halted, start: last.start + limit_time, cause: last.cause })
  }

  @now = time
}

pub fn Timeline.apply(edit self, record: Record) {
  require record.time() >= @now
  claim @records == old @records + [record]
  claim match record {
    :quote(quote) => @now == quote.time and @quote == quote and @band == old @band
    :band(band) => @now == band.time and @band == band and @quote == old @quote
  }

  // From the first quote on, the claims on Timeline cover every record.
  claim if @quote is some(quote) {
    @states.size > 0
      and @seen
        == old @seen
          + [Sighting { time: @now, book: Book { quote, band: @band }, state: @states.size - 1 }]
  }

  // The past is never rewritten, and a state that this record begins has it as its cause.
  claim @states.size >= old @states.size and @states[..old @states.size] == old @states
  claim every i in old @states.size..@states.size {
    state = @states[i]
    state.phase is :halted
      or (state.start == @now and @quote == state.cause.quote and @band == state.cause.band)
  }

  // This comes first, so a record at exactly fifteen seconds is too late to prevent the halt.
  @advance(record.time())
  @records = proof_only(@records + [record])
  match record {
    :quote(quote) => @quote = quote
    :band(band) => @band = band
  }

  quote = @quote else return
  book = Book { quote, band: @band }
  goes_on = @states.last() is some(last) and not last.is_ended_by(record, book)
  if not goes_on {
    @states.push(State { phase: book.phase(), start: @now, cause: book })
  }

  @seen = proof_only(@seen + [Sighting { time: @now, book, state: @states.size - 1 }])
}

// Returns none for the last state, which is still going on where the tape ends.
pub fn Timeline.end_of(self, index: Size) -> Nanos? {
  require index < @states.size
  claim (result is none) == (index == @states.size - 1)

  // No state ends before it starts, or after a later one has started.
  claim if result is some(end) {
    @states[index].start <= end
      and every later in index + 1..@states.size { end <= @states[later].start }
  }

  @states.get(index + 1)?.start
}
