// Loads sessions from a fake disk, for any test that says `with load` or `with main`.
import system { FakeDisk }
import rules/verdicts { verdict_of }

with Fs, Disk = FakeDisk.new()

pub fn session_of(tape_text: Str, halts_text: Text? = none, tolerance: Tolerance = 0) -> Session {
  Fs.files["tape.csv"] = copy tape_text.bytes
  text = halts_text else return read_session("tape.csv", none, tolerance)
  Fs.files["halts.csv"] = copy text.bytes
  read_session("tape.csv", "halts.csv", tolerance)
}

pub fn refusal(tape_text: Str, halts_text: Text? = none) -> Text {
  _ = session_of(tape_text, halts_text) catch failure { return failure.message.unquoted() }
  "it was accepted"
}

// The symbol and the verdict of each row in each comparison.
pub fn outcomes(loaded: Session) -> List<Text> {
  loaded.reviews.flat_map(review => {
    (review.comparison else []).map(
      row => "{review.instrument.symbol} {verdict_of(row, loaded.end.time(), loaded.tolerance)}"
    )
  })
}

// Each of the first instrument's states, with its start.
pub fn phases(loaded: Session) -> List<(timeline.Phase, Int)> {
  loaded.reviews[0].timeline.states.map(state => (state.phase, Int(state.start)))
}
