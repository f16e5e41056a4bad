// These tests run the real main on a fake terminal.
import tape/published { halts_header }
import ./tests/cases { acme_tape, day_halts, day_tape, hostile_halts }

with main

test "Ctrl-Q quits, and the terminal is put back" {
  // If the key were lost, the program would rightly keep running.
  run_as_written()
  Stdin.after(1s, "\x11")
  expect main() == 0 and Terminal.mode is :normal
  expect Stdout.out.contains("Acme, Inc.")
}

test "the second file's halts reach the comparison, and q quits from there" {
  run_as_written()
  Stdin.after(1s, "\rc")
  Stdin.after(2s, "q")
  expect main() == 0 and Stdout.out.contains("Matches, halt 1 of 1")
}

test "Ctrl-C isn't a success" {
  run_as_written()
  Stdin.after(1s, "\x03")
  expect main() == 130
}

test "the terminal is put back after SIGTERM" {
  run_as_written()  // If the signal were lost, the program would rightly keep running.
  Signals.after(1s, :term)
  _ = main()
  expect Terminal.mode is :normal and Signals.exit_signal == :term
}

test "it says so if there's no terminal" {
  Terminal.attached = false
  expect main() == 1 and Log.lines.any(line => line.contains("can't use the terminal"))
}

test "a damaged tape is refused before the screen opens" {
  run_as_written()
  Fs.files["tape.csv"].extend("quote,2,ACME,1,2\n")
  expect main() == 1 and Stdout.out.is_empty()
  expect Log.lines == [`limits: "tape.csv", line 5: nothing may follow the end line`]
}

test "a file whose last line has no ending is refused before the screen opens" {
  run_as_written()
  (name, line) = each(("tape.csv", 4), ("halts.csv", 2))
  _ = Fs.files[name].pop()
  Stdin.after(1s, "\x11")
  expect main() == 1 and Stdout.out.is_empty()
  expect Log.lines is [message]
    and message.contains("{name}\", line {line}: ")
    and message.contains("may be cut off")
}

test "the report has every halt of the session, and needs no terminal" {
  (code, rows, remarks) = report_of("--tolerance 1", day_tape, day_halts)
  expect code == 3 and remarks == "1 agreed, 2 discrepancies, 3 unchecked, tolerance 1s\n"
  expect rows == """
    ACME,Within tolerance,09:30:16.400000000,09:35:16.900000000,09:30:16.000000000,09:35:16.000000000,-0.400000000,-0.900000000,LULD,7,4
    ZZZ,Not on the tape,,,09:43:20.000000000,09:48:20.000000000,,,LULD,,5
    BOLT,Start differs,10:00:15.000000000,,10:00:19.000000000,,4.000000000,,LUDP,9,3
    CALM,Not rebuilt,,,10:00:15.000000000,10:05:15.000000000,,,LULD,,2
    CALM,Other kind,,,11:06:40.000000000,,,,"News, pending",,6
    ACME,After the tape,,,16:40:00.000000000,,,,LULD,,7

    """
}

test "the report dates every time that has a date, and has a reason whole" {
  tape = """
    instrument,"A,B",
    band,1799279900000000000,"A,B",1,2
    quote,1799279900000000000,"A,B",2,3
    quote,1799280215000000000,"A,B",1,2
    end,1799280215000000000

    """
  reason = `"LULD ""pause"" ` + "é".repeat(100) + `"`
  halts = halts_header + `"A,B",1799279915000000001,1799279999000000000,` + "{reason}\n"
  expect report_of("", tape, halts).1
    == `"A,B",Start differs,2027-01-06 23:58:35.000000000 UTC,2027-01-07 00:03:35.000000000 UTC,`
      + "2027-01-06 23:58:35.000000001 UTC,2027-01-06 23:59:59.000000000 UTC,"
      + "0.000000001,-216.000000000,{reason},3,2\n"
}

test "a halt's tape line began its limit state, even at a reopening, whatever came after" {
  tape = """
    instrument,A,
    quote,0,A,2,3
    band,0,A,1,2
    quote,1,A,2.5,3
    band,100000000000,A,1,1.5
    quote,400000000000,A,2,3
    band,401000000000,A,1,1.6
    end,500000000000

    """
  expect report_of("", tape, halts_header).1 == """
    A,Not published,00:00:15.000000000,00:06:40.000000000,,,,,,3,
    A,Not published,00:06:55.000000000,,,,,,,6,

    """
}

test "the report passes on no formula or escape, and its gaps keep their signs" {
  expect report_of("", acme_tape(), hostile_halts).1 == """
    ACME,End differs,09:30:16.000000000,10:00:00.000000000,09:30:16.000000000,09:35:16.000000000,0.000000000,-1484.000000000,LULD,3,2
    ACME,Other kind,,,11:06:40.000000000,11:23:20.000000000,,,'=1+1,,3
    '@X,Not on the tape,,,11:40:00.000000000,11:56:40.000000000,,,"'-SUM(1,2)",,4
    ACME,Other kind,,,12:13:20.000000000,12:30:00.000000000,,,a?[2J=b,,5

    """
}

test "symbols are matched and ordered as they were given, and not as the report writes them" {
  halts = halts_header + ["=A", "'=A", "0"].map(symbol => "{symbol},5,9,LULD\n").join("")
  expect report_of("", "instrument,=A,\nend,9\n", halts).1 == """
    '=A,Not on the tape,,,00:00:00.000000005,00:00:00.000000009,,,LULD,,3
    0,Not on the tape,,,00:00:00.000000005,00:00:00.000000009,,,LULD,,4
    '=A,Not rebuilt,,,00:00:00.000000005,00:00:00.000000009,,,LULD,,2

    """
}

test "a report needs published halts" {
  expect run_with("--report", day_tape, none) == 2 and Stdout.out.is_empty()
}

test "a refused file gives no report" {
  expect run_with("--report", day_tape, day_halts.trim_suffix("\n")) == 1
  expect Stdout.out.is_empty() and Stderr.bytes.is_empty()
}

test "a report whose counts can't be written exits with 1" {
  Stderr.fails = true
  expect run_with("--report") == 1
}

test "whatever fails, the exit code is 1 or the report is whole" {
  simulate(() => {
    code = run_with("--report")
    expect code == 1 or (code == 3 and Stdout.out.ends_with("16:40:00.000000000,,,,LULD,,7\n"))
  })
}

test "q or Ctrl-Q quits from the session page" {
  run_as_written()
  Stdin.after(1s, "\t")
  Stdin.after(2s, each("q", "\x11"))
  expect main() == 0 and Stdout.out.contains("There are no discrepancies.")
}
