// Reads the input files, and passes what they hold to the rules.
import io
import market { PublishedHalt }
import system
import tape
import rules/session { Replay, Session }
import tape/published
import tape/rows { Damage }

pub data Failure { message: LogLine }

pub fn read_session(tape_path: Path, halts_path: Path?) -> Session fails Failure {
  // The small file comes first, so a mistake in it doesn't cost a whole replay.
  halts = if halts_path is some(path) { some(read_halts(path)) } else { none }

  var reader = tape.Reader.new(), replay = Replay.new()
  each_line(tape_path, line => match reader.add_line(line) {
    some(:instrument(instrument)) => replay.add_instrument(instrument)
    some(:record(position, record)) => replay.apply(position, record)
    none => {}
  })

  loaded = replay.finish(reader.end(), halts)
  if loaded.reviews.is_empty() {
    fail Failure { message: "{tape_path.display()}: the tape has no instruments" }
  }

  loaded
}

fn read_halts(path: Path) -> List<PublishedHalt> {
  var reader = published.Reader.new()
  each_line(path, line => reader.add_line(line))
  reader.finish() catch damage { fail damaged(path, damage) }
}

fn each_line(path: Path, handle: fn([u8]) fails Damage) {
  io.reader(path).each_line(line => handle(line)) catch e {
    fail match e {
      Damage(damage) => damaged(path, damage)
      io.Error(error) => Failure { message: "{error}" }
    }
  }
}

fn damaged(path: Path, damage: Damage) -> Failure {
  reason = system.unquoted_line(damage.problem.message)
  Failure { message: "{path.display()}, line {damage.line}: {reason}" }
}
