// The report's text and its exit code, and that it's safe to open.
import screen { screen_after }
import tape/published { halts_header }
import ./load { session_of }
import ./main { report_of, run_with }
import ./tests/cases { acme_opening, acme_tape, day_halts, day_tape, hostile_halts }

with main

test "the report has every halt of the session, and needs no terminal" {
  (code, rows, remarks) = report_of("--tolerance 1", day_tape, day_halts)
  expect code == 3 and remarks == "1 agreed, 2 discrepancies, 3 unchecked, tolerance 1s\n"
  expect rows == """
    ACME,Within tolerance,09:30:16.400000000,09:35:16.900000000,09:30:16.000000000,09:35:16.000000000,-0.400000000,-0.900000000,LULD,7,4
    ZZZ,Not on the tape,,,09:43:20.000000000,09:48:20.000000000,,,LULD,,5
    BOLT,Start differs,10:00:15.000000000,,10:00:19.000000000,,4.000000000,,LUDP,9,3
    CALM,Not rebuilt,,,10:00:15.000000000,10:05:15.000000000,,,LULD,,2
    CALM,Other kind,,,11:06:40.000000000,,,,"News, pending",,6
    ACME,After the tape,,,16:40:00.000000000,,,,LULD,,7

    """
}

test "the report dates every time that has a date, and has a reason whole" {
  tape = """
    instrument,"A,B",
    band,1799279900000000000,"A,B",1,2
    quote,1799279900000000000,"A,B",2,3
    quote,1799280215000000000,"A,B",1,2
    end,1799280215000000000

    """
  reason = `"LULD ""pause"" ` + "é".repeat(100) + `"`
  halts = halts_header + `"A,B",1799279915000000001,1799279999000000000,` + "{reason}\n"
  expect report_of("", tape, halts).1
    == `"A,B",Start differs,2027-01-06 23:58:35.000000000 UTC,2027-01-07 00:03:35.000000000 UTC,`
      + "2027-01-06 23:58:35.000000001 UTC,2027-01-06 23:59:59.000000000 UTC,"
      + "0.000000001,-216.000000000,{reason},3,2\n"
}

test "a time from midnight has a date from 24 hours on" {
  tape = "{acme_opening}quote,86390000000000,ACME,105,105.04\nend,90000000000000\n"
  (code, rows, _) = report_of("", tape, halts_header)
  expect code == 3 and rows == "ACME,Not published,1970-01-02 00:00:05.000000000 UTC,,,,,,,3,\n"
}

test "a halt's tape line began its limit state, even at a reopening, whatever came after" {
  tape = """
    instrument,A,
    quote,0,A,2,3
    band,0,A,1,2
    quote,1,A,2.5,3
    band,100000000000,A,1,1.5
    quote,400000000000,A,2,3
    band,401000000000,A,1,1.6
    end,500000000000

    """
  expect report_of("", tape, halts_header).1 == """
    A,Not published,00:00:15.000000000,00:06:40.000000000,,,,,,3,
    A,Not published,00:06:55.000000000,,,,,,,6,

    """
}

// What's taken out of symbols and reasons.

test "the report passes on no formula or escape, and its gaps keep their signs" {
  expect report_of("", acme_tape(), hostile_halts).1 == """
    ACME,End differs,09:30:16.000000000,10:00:00.000000000,09:30:16.000000000,09:35:16.000000000,0.000000000,-1484.000000000,LULD,3,2
    ACME,Other kind,,,11:06:40.000000000,11:23:20.000000000,,,'=1+1,,3
    '@X,Not on the tape,,,11:40:00.000000000,11:56:40.000000000,,,"'-SUM(1,2)",,4
    ACME,Other kind,,,12:13:20.000000000,12:30:00.000000000,,,a?[2J=b,,5

    """
}

test "whatever a symbol or a reason holds, the report has it with just its harm taken out" (
  drawn: List<u8>,
) {
  // A line feed would end the row, and a symbol can't begin with a space or a #.
  first = each('=', '+', '-', '@', '\'', '"', ',', 'A', 'é', '\u{0}', '\u{1b}', '\u{7f}', '\u{9b}')
  middle = each(drawn, List.filled_by(256, n => u8(n))).filter(byte => byte != '\n')
  letters = [Char(first)] + middle.map(byte => Char(byte)) + ['€']
  given = `"` + letters.map(letter => "{letter}").join("").replace(`"`, `""`) + `"`
  kept =
    letters.map(letter => if Int(letter) is 0..=8 | 10..=31 | 127..=159 { "?" } else { "{letter}" })
  expected = (if "=+-@".contains(kept[0]) { "'" } else { "" }) + kept.join("")

  // The symbol is on the tape, or else isn't.
  tape_text = "instrument,{each(given, "B")},\nend,9\n"
  printed = text(session_of(tape_text, "{halts_header}{given},5,9,{given}\n"))
  [_, cells] = csv.rows(printed, ',') else panic("there's a header and one row")
  expect cells[0] == expected and cells[8] == expected
  expect not printed.replace("\t", "").replace("\n", "").has_controls()
}

test "a formula after a semicolon is written as it is" {
  halts = halts_header + """
    ACME,34216000000000,36000000000000,LULD
    ACME,40000000000000,41000000000000,a;=1+1

    """
  (code, rows, _) = report_of("", acme_tape(), halts)
  expect code == 0 and rows == """
    ACME,Matches,09:30:16.000000000,10:00:00.000000000,09:30:16.000000000,10:00:00.000000000,0.000000000,0.000000000,LULD,3,2
    ACME,Other kind,,,11:06:40.000000000,11:23:20.000000000,,,a;=1+1,,3

    """
}

test "symbols are matched and ordered as they were given, and not as the report writes them" {
  halts = halts_header + ["=A", "'=A", "0"].map(symbol => "{symbol},5,9,LULD\n").join("")
  expect report_of("", "instrument,=A,\nend,9\n", halts).1 == """
    '=A,Not on the tape,,,00:00:00.000000005,00:00:00.000000009,,,LULD,,3
    0,Not on the tape,,,00:00:00.000000005,00:00:00.000000009,,,LULD,,4
    '=A,Not rebuilt,,,00:00:00.000000005,00:00:00.000000009,,,LULD,,2

    """
}

test "the screen shows a symbol or a reason that begins as a formula does, with no apostrophe" {
  expect screen_after("\ta", session_of(acme_tape(), hostile_halts)).contains("""
    ACME   Other kind       11:06:40.000000000 =1+1
    @X     Not on the tape  11:40:00.000000000 -SUM(1,2)
    ACME   Other kind       12:13:20.000000000 a?[2J=b
    """)
}

// When there's no whole report.

test "a report needs published halts" {
  expect run_with("--report", day_tape, none) == 2 and Stdout.out.is_empty()
}

test "a refused file gives no report" {
  expect run_with("--report", day_tape, day_halts.trim_suffix("\n")) == 1
  expect Stdout.out.is_empty() and Stderr.bytes.is_empty()
}

test "a report whose counts can't be written exits with 1" {
  Stderr.fails = true
  expect run_with("--report") == 1
}

test "whatever fails, the exit code is 1 or the report is whole" {
  simulate(() => {
    code = run_with("--report")
    expect code == 1 or (code == 3 and Stdout.out.ends_with("16:40:00.000000000,,,,LULD,,7\n"))
  })
}
