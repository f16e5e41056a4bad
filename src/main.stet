// limits [--tolerance SECONDS] TAPE [HALTS]
//
// Replays a tape, and then lets the user review each instrument's limit and halt states.
import cli
import io
import screen { App }
import screen_io { ScreenIo }
import terminal
import extra/term_ui as ui
import rules/session { Session }
import ./load
import ./seconds { Seconds }

// Rebuilds limit and halt states from a recorded tape, for review.
data Options {
  tape: cli.File,       // the instruments, bands and quotes
  halts: cli.File?,     // the exchange's published halts, to compare with
  tolerance: Seconds?,  // how far a published time may be off, from 0 (the default) to 10
}

Options is cli.Cli {
  tape as "TAPE", halts as "HALTS", tolerance as "--tolerance SECONDS"
}

// How long the program has to finish after a signal such as SIGTERM.
const time_to_stop = 5s

// Takes over the terminal, runs the view until it ends, and then puts the terminal back.
fn run_on_screen(loaded: Session) -> ui.Ending {
  var app = App.new(loaded)
  (ending, received) = terminal.full_screen(time_to_stop, display => with ScreenIo = display.io() {
    ui.run(edit app, (edit draft, edit provider) => with ui.View = edit provider {
      draft.show(loaded)
    })
  })

  // If a signal stopped the program, it exits by that signal once main has returned.
  if received is some(signal) { Signals.exit_with_signal(signal) }
  ending
}

fn main() -> u8 {
  options = cli.read<Options>("limits") catch e { return cli.report(e) }
  tolerance = options.tolerance?.nanos else 0
  loaded = load.read_session(options.tape.path(), options.halts?.path(), tolerance) catch failure {
    return io.report(1, "limits: {failure.message}")
  }

  ending = run_on_screen(loaded) catch e {
    return io.report(1, "limits: can't use the terminal: {e}")
  }

  match ending {
    :quit => 0
    :interrupted => 130  // as a shell reports Ctrl-C
  }
}
