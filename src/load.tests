// Reading the files: what's accepted, and how damage is refused.
import market { second }
import tape/published { halts_header }
import ./main { report_of, run_with }
import ./tests/cases { acme_opening, acme_tape, news_halts, quiet_after_limit, reopening }

with main

test "a file from a spreadsheet is read, with its byte-order mark and CR LF" {
  expect session_of(
    "\u{feff}instrument,A,Acme\r\nquote,1,A,1,2\r\n"
  ).reviews[0].timeline.states.size == 1
}

test "any symbol that a tape may declare gets its published halts" {
  letter = each(Char(u8(each(0..128))), '\u{a0}', '\u{feff}', 'é')
  symbol = each("{letter}", "{letter}A", "A{letter}")
  needs_quotes = symbol.has(',') or symbol.has('"')
  cell = if needs_quotes { `"` + symbol.replace(`"`, `""`) + `"` } else { symbol }
  tape_text = "instrument,{cell},Acme\nend,9\n"
  _ = session_of(tape_text) catch _ { return }
  expect outcomes(session_of(tape_text, "{halts_header}{cell},5,9,LULD\n"))
    == ["{symbol} not_rebuilt"]
}

test "a symbol whose published halts would be taken for comments is refused" {
  expect refusal("instrument,#A,Acme\nend,9\n", "{halts_header}#A,5,9,LULD\n")
    .starts_with(`"tape.csv", line 1: a symbol can't`)
}

// Files that are damaged, or can't be read.

test "a refusal names the file and the line" {
  expect refusal("instrument,A,Acme\n\nquote,1,B,1,2\n")
    == `"tape.csv", line 3: no earlier instrument line has this symbol`
  expect refusal(quiet_after_limit, "")
    == `"halts.csv", line 1: expected the header symbol,start,end,reason`
  expect refusal("") == `"tape.csv": the tape has no instruments`
  expect read_session("missing.csv", none) fails Failure { .. }
}

test "a damaged line refuses the whole file, wherever it is" {
  at = each(1..=5)
  var lines = quiet_after_limit.lines().map(line => Text(line))
  lines.insert(at, "end")
  expect refusal(lines.join("\n") + "\n") == `"tape.csv", line ` + "{at + 1}: expected end,TIME"

  var halts = ["symbol,start,end,reason"] + List.filled(4, Text("A,5,9,LULD"))
  halts.insert(at, "A,5")
  expect refusal(quiet_after_limit, halts.join("\n") + "\n")
    == `"halts.csv", line ` + "{at + 1}: expected SYMBOL,START,END,REASON"
}

test "an empty line is skipped, but a line of one space is refused" {
  rest = "quote,34201000000000,ACME,105,105.04\n{reopening}\nend,57600000000000\n"
  (code, rows, _) = report_of("", "{acme_opening}\n{rest}", halts_header)
  expect code == 3 and rows == "ACME,Not published,09:30:16.000000000,10:00:00.000000000,,,,,,4,\n"

  expect run_with("--report", "{acme_opening} \n{rest}", halts_header) == 1
  expect Log.lines == [
    `limits: "tape.csv", line 3: expected a line that begins with instrument, band, quote or end`,
  ]
}

test "a damaged tape is refused before the screen opens" {
  run_as_written()
  expect run_with("", acme_tape() + "quote,2,ACME,1,2\n") == 1 and Stdout.out.is_empty()
  expect Log.lines == [`limits: "tape.csv", line 6: nothing may follow the end line`]
}

test "a file that can't be read is refused for that reason" {
  Fs.files["tape.csv"] = copy quiet_after_limit.bytes
  _ = read_session("tape.csv", "missing.csv") catch failure {
    expect failure.message.unquoted() == `"missing.csv": no such file or folder`
    return
  }

  panic("it was accepted")
}

test "a disk that fails partway through a tape never gives a shorter timeline" {
  quotes = List.filled_by(6000, n => "quote,{n},A,{104 + n % 2},106\n").join("")
  Fs.files["tape.csv"] = copy "instrument,A,Acme\nband,0,A,95,105\n{quotes}".bytes
  simulate(() => {
    loaded = read_session("tape.csv", none) catch _ { return }
    expect loaded.reviews[0].timeline.states.size == 6000
  })
}

// Files that stop in the middle of a line.

const cut_off = "the line has no ending, so the file may be cut off. "
  + "A whole file only needs the line ending added"

test "an ask that may have lost a digit is refused, until its line is ended" {
  text = acme_opening + "quote,34200000000000,ACME,99,101\nquote,34201000000000,ACME,99,10"
  expect refusal(text) == `"tape.csv", line 4: ` + cut_off
  expect phases(session_of(text + each("\n", "\r\n")))
    == [(:normal, 34_200 * second), (:limit(:down), 34_201 * second)]
}

test "a published file that stops in a reason or a comment is refused" {
  cut = halts_header + "ACME,34216000000000,34816000000000,LU"
  expect refusal(acme_tape(), cut) == `"halts.csv", line 2: ` + cut_off
  expect refusal(acme_tape(), "{cut}LD\n# more to co") == `"halts.csv", line 3: ` + cut_off
}

test "wherever a file is cut, it opens just if that's at a line's end" {
  (mark, ending, is_tape) = (each("", "\u{feff}"), each("\n", "\r\n"), each(true, false))
  lines: List<Text> = if is_tape {
    [`instrument,A,"Café, Inc."`, "band,0,A,95,105", "", "quote,1,A,99,101", "end,20", "# done"]
  } else {
    ["symbol,start,end,reason", "A,5,9,LULD", "", "# Café", `A,10,,"T1"`]
  }

  whole = mark + lines.join(ending) + ending
  (name, other) = if is_tape { ("tape.csv", "halts.csv") } else { ("halts.csv", "tape.csv") }
  Fs.files[other] = copy (if is_tape { Text(halts_header) } else { acme_tape() }).bytes
  for size in 1..=whole.size {
    kept = whole.bytes[..size]
    Fs.files[name] = copy kept
    var outcome = "it opened"
    _ = read_session("tape.csv", "halts.csv") catch failure { outcome = failure.message.unquoted() }
    line = kept.count(byte => byte == '\n') + 1
    expect outcome
      == if kept.ends_with("\n") { "it opened" } else { "\"{name}\", line {line}: {cut_off}" }
  }
}

test "a file whose last line has no ending is refused before the screen opens" {
  run_as_written()
  var tape_text = acme_tape(), halts_text = news_halts()
  (name, line) = each(("tape.csv", 5), ("halts.csv", 2))
  _ = if name == "tape.csv" { tape_text.pop() } else { halts_text.pop() }
  Stdin.after(1s, "\x11")
  expect run_with("", tape_text, halts_text) == 1 and Stdout.out.is_empty()
  expect Log.lines is [message]
    and message.contains("{name}\", line {line}: ")
    and message.contains("may be cut off")
}

// Long lines.

test "a long line is read, and one over 1 MiB is refused" {
  name = "x".repeat(1_000_000)
  expect session_of("instrument,A,{name}\n").reviews[0].instrument.name == name
  expect refusal("instrument,A,Acme\ninstrument,B,{name}{name}")
    == `"tape.csv", line 2: the line is longer than 1 MiB`
}

test "every kind of line may have 1 MiB, and no more, however it begins and ends" {
  (mark, ending) = (each("", "\u{feff}"), each("", "\n", "\r\n"))
  (start, extra) = (each("instrument,B,", "# "), each(0, 1, 9))
  line = start + "x".repeat((1 << 20) - start.size + extra)
  (text, number) = each(
    ("{mark}{line}\r\ninstrument,A,Acme{ending}", 1),
    ("{mark}instrument,A,Acme\n{line}{ending}", 2),
  )
  too_long = `"tape.csv", line ` + "{number}: the line is longer than 1 MiB"
  if_short: Text = if ending == "" { `"tape.csv", line 2: ` + cut_off } else { "it was accepted" }
  expect refusal(text) == if extra == 0 { if_short } else { too_long }
}

test "a comment that runs on into a damaged tail is refused" {
  expect refusal("instrument,A,Acme\n# noon" + "\u{0}".repeat(2 << 20))
    == `"tape.csv", line 2: the line is longer than 1 MiB`
}
