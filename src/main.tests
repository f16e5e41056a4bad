// These tests run the real main on a fake terminal. Time is simulated, so waiting takes no time.
import sockets { FakeSignals }
import system { FakeDisk, FakeEnv, FakeLog, FakeStdin, FakeStdout }
import unix { FakeTerminal }
import ./cases { day_halts, day_tape }

fn disk_with_inputs() -> FakeDisk {
  var disk = FakeDisk.new()
  disk.files["tape.csv"] = copy """
    instrument,ACME,"Acme, Inc."
    band,0,ACME,95,105
    quote,1,ACME,105,
    end,20000000000

    """.bytes
  disk.files["halts.csv"] = copy "symbol,start,end,reason\nACME,15000000001,,LULD\n".bytes
  disk
}

with Env = FakeEnv { vars: Map(), arguments: ["tape.csv", "halts.csv"] },
  Fs, Disk = disk_with_inputs(),
  Log = FakeLog.new(),
  Signals = FakeSignals.new(),
  Stdin = FakeStdin { input: [], stays_open: true },
  Stdout, Console = FakeStdout.new(),
  Terminal = FakeTerminal.new()

test "Ctrl-Q quits, and the terminal is put back" {
  // If the key were lost, the program would rightly keep running.
  run_as_written()
  Stdin.after(1s, "\x11")
  expect main() == 0 and Terminal.mode is :normal
  expect Stdout.out.contains("Acme, Inc.")
}

test "the second file's halts reach the comparison, and q quits from there" {
  run_as_written()
  Stdin.after(1s, "\rc")
  Stdin.after(2s, "q")
  expect main() == 0 and Stdout.out.contains("Matches, halt 1 of 1")
}

test "Ctrl-C isn't a success" {
  run_as_written()
  Stdin.after(1s, "\x03")
  expect main() == 130
}

test "the terminal is put back after SIGTERM" {
  run_as_written()  // If the signal were lost, the program would rightly keep running.
  Signals.after(1s, :term)
  _ = main()
  expect Terminal.mode is :normal and Signals.exit_signal == :term
}

test "it says so if there's no terminal" {
  Terminal.attached = false
  expect main() == 1 and Log.lines.any(line => line.contains("can't use the terminal"))
}

test "a damaged tape is refused before the screen opens" {
  run_as_written()
  Fs.files["tape.csv"].extend("quote,2,ACME,1,2\n")
  expect main() == 1 and Stdout.out.is_empty()
  expect Log.lines == [`limits: "tape.csv", line 5: nothing may follow the end line`]
}

test "a file whose last line has no ending is refused before the screen opens" {
  run_as_written()
  (name, line) = each(("tape.csv", 4), ("halts.csv", 2))
  _ = Fs.files[name].pop()
  Stdin.after(1s, "\x11")
  expect main() == 1 and Stdout.out.is_empty()
  expect Log.lines is [message]
    and message.contains("{name}\", line {line}: ")
    and message.contains("may be cut off")
}

test "files on different clocks are refused before the screen opens" {
  run_as_written()
  Fs.files["halts.csv"].extend("ACME,1799227816000000000,,LULD\n")
  Stdin.after(1s, "\x11")
  expect main() == 1 and Stdout.out.is_empty()
  expect Log.lines is [message]
    and message.starts_with(`limits: "halts.csv", line 3: the files count time differently`)
}

// Runs the program on these files, with these options before their names.
fn run_with(options: Str, tape: Str = day_tape, halts: Str? = day_halts) -> u8 {
  Env.arguments = options.words().map(word => Text(word)) + ["tape.csv"]
  Fs.files["tape.csv"] = copy tape.bytes
  if halts is some(text) {
    Env.arguments.push("halts.csv")
    Fs.files["halts.csv"] = copy text.bytes
  }

  main()
}

test "the tolerance reaches the comparison, and is 0 unless it's given" {
  run_as_written()
  (options, verdict) = each(("", "Start differs"), ("--tolerance 0.9", "Within tolerance"))
  Stdin.after(1s, "\rc")
  Stdin.after(2s, "q")
  expect run_with(options) == 0 and Stdout.out.contains("{verdict}, halt 1 of 2")
}

test "a bad tolerance is a mistake in the command line" {
  expect run_with("--tolerance {each("10.000000001", "-1", "0.0000000001", "1s")}") == 2
  expect Stdout.out.is_empty() and Log.lines.any(line => line.contains("from 0 to 10"))
}

test "a tape whose end is on the other clock is refused, with or without published halts" {
  run_as_written()
  tape = day_tape.replace("end,57600000000000", "end,1799251200000000000")
  expect run_with("", tape, each(some(day_halts), none)) == 1 and Stdout.out.is_empty()
  expect Log.lines is [message] and message.starts_with(`limits: "tape.csv", line 10: this time`)
}
