// limits [--report] [--tolerance SECONDS] TAPE [HALTS]
//
// Replays a tape, and then lets the user review each instrument's limit and halt states, or reports
// on all its halts.
import cli
import io
import screen { App }
import screen_io { ScreenIo }
import terminal
import unix { Stderr }
import extra/term_ui as ui
import rules/session { Session }
import ./load
import ./report
import ./seconds { Seconds }

// Rebuilds limit and halt states from a recorded tape, for review.
data Options {
  tape: cli.File,       // the instruments, bands and quotes
  halts: cli.File?,     // the exchange's published halts, to compare with
  tolerance: Seconds?,  // how far a published time may be off, from 0 (the default) to 10
  report: Bool,         // print every halt as CSV, with no screen
}

Options is cli.Cli {
  tape as "TAPE", halts as "HALTS", tolerance as "--tolerance SECONDS"
}

// How long the program has to finish after a signal such as SIGTERM.
const time_to_stop = 5s

// Takes over the terminal, runs the view until it ends, and then puts the terminal back.
fn run_on_screen(loaded: Session) -> ui.Ending {
  var app = App.new(loaded)
  (ending, received) = terminal.full_screen(time_to_stop, display => with ScreenIo = display.io() {
    ui.run(edit app, (edit draft, edit provider) => with ui.View = edit provider {
      draft.show(loaded)
    })
  })

  // If a signal stopped the program, it exits by that signal once main has returned.
  if received is some(signal) { Signals.exit_with_signal(signal) }
  ending
}

fn print_report(loaded: Session) -> u8 {
  // A report that was lost, even in part, never passes for a whole one.
  claim result == 1 or (io.write_stdout returned _ and result == report.exit_code(loaded))

  // Unlike a buffered write, this leaves the exit code to us when a pipe is closed.
  io.write_stdout(report.text(loaded)) catch e {
    return io.report(1, "limits: can't write the report: {e}")
  }

  if Stderr.write(report.remarks(loaded)) is :done { report.exit_code(loaded) } else { 1 }
}

fn main() -> u8 {
  options = cli.read<Options>("limits") catch e { return cli.report(e) }
  if options.report and options.halts is none {
    return cli.report(cli.invalid("limits", "--report needs the published halts, after the tape"))
  }

  tolerance = options.tolerance?.nanos else 0
  loaded = load.read_session(options.tape.path(), options.halts?.path(), tolerance) catch failure {
    return io.report(1, "limits: {failure.message}")
  }

  if options.report { return print_report(loaded) }

  ending = run_on_screen(loaded) catch e {
    return io.report(1, "limits: can't use the terminal: {e}")
  }

  match ending {
    :quit => 0
    :interrupted => 130  // as a shell reports Ctrl-C
  }
}
