// Runs the real main on a fake machine, for any test that says `with main`. Time is simulated, so
// waiting takes no time.
import csv
import sockets { FakeSignals }
import system { FakeDisk, FakeEnv, FakeLog, FakeStdin, FakeStdout }
import unix { FakeStderr, FakeTerminal }
import tape/published { halts_header }
import ./tests/cases { day_halts, day_tape }

// These are the files that main reads, unless a test gives it others.
fn disk_with_inputs() -> FakeDisk {
  var disk = FakeDisk.new()
  disk.files["tape.csv"] = copy """
    instrument,ACME,"Acme, Inc."
    band,0,ACME,95,105
    quote,1,ACME,105,
    end,20000000000

    """.bytes
  disk.files["halts.csv"] = copy "{halts_header}ACME,15000000001,,LULD\n".bytes
  disk
}

with Env = FakeEnv { vars: Map(), arguments: ["tape.csv", "halts.csv"] },
  Fs, Disk = disk_with_inputs(),
  Log = FakeLog.new(),
  Signals = FakeSignals.new(),
  Stderr = FakeStderr {},
  Stdin = FakeStdin { input: [], stays_open: true },
  Stdout, Console = FakeStdout.new(),
  Terminal = FakeTerminal.new()

// Runs the program on these files, with these options before their names.
pub fn run_with(options: Str, tape: Str = day_tape, halts: Text? = day_halts) -> u8 {
  Env.arguments = options.words().map(word => Text(word)) + ["tape.csv"]
  Fs.files["tape.csv"] = copy tape.bytes
  if halts is some(text) {
    Env.arguments.push("halts.csv")
    Fs.files["halts.csv"] = copy text.bytes
  }

  main()
}

const report_header = "symbol,verdict,rebuilt_start,rebuilt_end,published_start,published_end,start_gap,end_gap,reason,tape_line,published_line\n"

// The exit code, the rows below the header, and standard error.
pub fn report_of(options: Str, tape: Str, halts: Str) -> (u8, Text, Text) {
  run_as_written()
  Terminal.attached = false
  Stdout.out.clear()
  Stderr.bytes.clear()
  code = run_with("--report {options}", tape, halts)
  printed = Stdout.out.utf8_lossy()
  rows = printed.strip_prefix(report_header) else panic("there's no header in {printed}")
  (code, rows, Stderr.bytes.utf8_lossy())
}

// The report's exit code, and each row's symbol, verdict and published line.
pub fn outline_of(options: Str, tape: Str, halts: Str) -> (u8, List<Text>) {
  (code, rows, _) = report_of(options, tape, halts)
  (code, csv.rows(rows, ',').map(cells => "{cells[0]},{cells[1]},{cells[10]}"))
}
