// Reads the input files, and passes what they hold to the rules.
import io
import market { PublishedHalt, Tolerance }
import streams
import system
import tape
import market/clocks { halt_fits_a_clock, halt_is_on_clock_of }
import rules/session { Replay, Session }
import rules/timeline { Timeline }
import tape/published
import tape/rows { Damage, Row, byte_order_mark, max_line_bytes }

pub data Failure { message: LogLine }

// Whether the timeline was given just the records that these rows have for the symbol, in order.
spec fn is_replayed(timeline: Timeline, symbol: Text, rows: [Row]) -> Bool {
  timeline.records == rows.filter_map(row => tape.record_in(row, symbol))
}

// Whether the session has each instrument of these rows once, replayed to the tape's end.
spec fn is_session_of(loaded: Session, rows: [Row]) -> Bool {
  loaded.reviews.map(review => review.instrument) == rows.filter_map(row => tape.instrument_in(row))
    and (every j in 0..loaded.reviews.size {
      every i in 0..j {
        loaded.reviews[i].instrument.symbol != loaded.reviews[j].instrument.symbol
      }
    })
    and tape.ends_at(rows, loaded.end)
    and tape.times_fit_a_clock(rows)
    and tape.is_on_one_clock(rows, loaded.end)
    and every review in loaded.reviews {
      is_replayed(review.timeline, review.instrument.symbol, rows)
        and review.timeline.now == loaded.end.time()
    }
}

// Keeps the replay in step with the lines that were read.
type Loader { reader: tape.Reader, replay: Replay }
  claim @replay.instruments == @reader.accepted.filter_map(row => tape.instrument_in(row))
  claim @reader.symbols().size == @replay.instruments.size
  claim every position, symbol in @reader.symbols() {
    @replay.instruments.get(position)?.symbol == symbol
  }
  claim every position, symbol in @reader.symbols() {
    @replay.timelines.get(position) is some(timeline)
      and is_replayed(timeline, symbol, @reader.accepted)
  }

  // The two agree on the time, so the reader refuses any record that would take a timeline
  // backward.
  claim @reader.latest().size == @replay.timelines.size
  claim every position, time in @reader.latest() { @replay.timelines.get(position)?.now == time }

  // No row has a record for any other symbol.
  claim every symbol: Text {
    @reader.symbols().has(symbol)
      or every row in @reader.accepted { tape.record_in(row, symbol) is none }
  }

fn Loader.new() -> Loader { Loader { reader: tape.Reader.new(), replay: Replay.new() } }

fn Loader.add_line(edit self, line: [u8]) fails Damage {
  // The line is read once, and damage is never passed over.
  claim tape.Reader.add_line.calls.size == 1
  claim before tape.Reader.add_line(_, bytes) { bytes == line }
  claim if succeeds { tape.Reader.add_line returned _ }

  // Without this lemma, several of Loader's claims each need a long search and a saved proof.
  spec earlier = @reader.accepted
  spec symbols = @reader.symbols()
  entry = @reader.add_line(line)
  proof adds_just_its_entry(earlier, @reader.accepted, entry, symbols)
  match entry {
    some(:instrument(instrument)) => @replay.add_instrument(instrument)
    some(:record(position, record)) => @replay.apply(position, record)
    none => {}
  }
}

// A line changes the instruments and records that the rows hold by just the entry that it gave.
proof fn adds_just_its_entry(earlier: [Row], rows: [Row], entry: tape.Entry?, symbols: [Text]) {
  require if rows == earlier {
    entry is none
  } else {
    rows.last() is some(row) and rows == earlier + [row] and tape.is_entry_of(entry, row, symbols)
  }

  claim rows.filter_map(row => tape.instrument_in(row))
    == earlier.filter_map(row => tape.instrument_in(row))
      + if entry is some(:instrument(added)) { [added] } else { [] }

  claim every symbol: Text {
    rows.filter_map(row => tape.record_in(row, symbol))
      == earlier.filter_map(row => tape.record_in(row, symbol))
        + if entry is some(:record(position, record)) and symbols[position] == symbol {
          [record]
        } else {
          []
        }
  }
}

fn Loader.finish(take self, take halts: List<PublishedHalt>?, tolerance: Tolerance) -> Session {
  proved require if halts is some(all) {
    every halt in all {
      halt_fits_a_clock(halt) and halt_is_on_clock_of(halt, @reader.end())
    }
  }

  claim is_session_of(result, (old self).reader.accepted)
  claim result.compares_with(old halts) and result.is_reconciled_with(old halts)
  claim result.tolerance == tolerance

  @replay.finish(@reader.end(), halts, tolerance)
}

pub fn read_session(tape_path: Path, halts_path: Path?, tolerance: Tolerance = 0) -> Session
    fails Failure {
  // The session is the loader's, with the halts just as they were read.
  claim if succeeds {
    last Loader.finish returned finished and identical(finished, result)
  }

  claim if succeeds { result.tolerance == tolerance }
  claim before Loader.finish(_, given, _) {
    if halts_path is some(path) {
      any read_halts(from) returned all { from == path and given == all }
    } else {
      given is none
    }
  }

  // The small file comes first, so a mistake in it doesn't cost a whole replay.
  halts = if halts_path is some(path) { some(read_halts(path)) } else { none }

  var loader = Loader.new()
  each_line(tape_path, line => loader.add_line(line))
  if loader.replay.instruments.is_empty() {
    fail Failure { message: "{tape_path.display()}: the tape has no instruments" }
  }

  if halts_path is some(path) and halts is some(all) {
    published.refuse_other_clock(all, loader.reader.end()) catch damage {
      fail damaged(path, damage)
    }
  }

  loader.finish(halts, tolerance)
}

fn read_halts(path: Path) -> List<PublishedHalt> {
  claim if succeeds {
    last published.Reader.finish returned halts and halts == result
  }

  claim if succeeds {
    every halt in result { halt_fits_a_clock(halt) }
  }

  var reader = published.Reader.new()
  each_line(path, line => reader.add_line(line))
  reader.finish() catch damage { fail damaged(path, damage) }
}

// Passes on each line with its ending, which shows whether the file stops partway through one.
fn each_line(path: Path, handle: fn([u8]) fails Damage) {
  // A line that's too long is refused without being held whole.
  var lines = streams.LineReader.new_fail_fast(byte_order_mark.size + max_line_bytes + "\r\n".size)
  {
    var file = io.reader(path)
    while lines.next(() => file.next()) { handle(lines.line_with_ending()) }
  } catch e {
    fail match e {
      Damage(damage) => damaged(path, damage)
      streams.LineTooLong(long) => damaged(path, Damage { line: long.number, problem: :too_long })
      io.Error(error) => Failure { message: "{error}" }
    }
  }
}

fn damaged(path: Path, damage: Damage) -> Failure {
  reason = system.unquoted_line(damage.problem.message)
  Failure { message: "{path.display()}, line {damage.line}: {reason}" }
}
