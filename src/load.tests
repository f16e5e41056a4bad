import market { second }
import screen { screen_after }
import tape/published { halts_header }
import ./tests/cases { Bid, Gap, Name, acme_opening, acme_tape }

with load

const quiet_after_limit = """
  instrument,A,Acme
  instrument,B,Bolt
  band,0,A,95,105
  quote,1,A,105,106
  quote,20000000000,B,1,2

  """

test "another instrument's record shows that the fifteen seconds have passed" {
  [acme, bolt] = session_of(quiet_after_limit).reviews else panic("there are two")
  expect acme.limit_count == 1 and acme.halts.map(halt => halt.start) == [15 * second + 1]
  expect bolt.limit_count == 0 and bolt.halts.is_empty()
  expect acme.comparison is none and acme.discrepancy_count == 0
}

test "published halts go to their own instruments, and unknown symbols are listed" {
  loaded = session_of(
    quiet_after_limit,
    halts_header + """
      Z,5,9,LULD
      B,5,9,LULD
      A,15000000001,,LULD
      Y,5,9,T1

      """,
  )
  expect loaded.reviews.map(review => review.discrepancy_count) == [0, 1]
  expect loaded.unknown_symbols == ["Y", "Z"]
}

test "a symbol whose published halts would be taken for comments is refused" {
  expect refusal("instrument,#A,Acme\nend,9\n", "{halts_header}#A,5,9,LULD\n")
    .starts_with(`"tape.csv", line 1: a symbol can't`)
}

test "any symbol that a tape may declare gets its published halts" {
  letter = each(Char(u8(each(0..128))), '\u{a0}', '\u{feff}', 'é')
  symbol = each("{letter}", "{letter}A", "A{letter}")
  needs_quotes = symbol.has(',') or symbol.has('"')
  cell = if needs_quotes { `"` + symbol.replace(`"`, `""`) + `"` } else { symbol }
  tape_text = "instrument,{cell},Acme\nend,9\n"
  _ = session_of(tape_text) catch _ { return }
  expect outcomes(session_of(tape_text, "{halts_header}{cell},5,9,LULD\n"))
    == ["{symbol} not_rebuilt"]
}

test "a list with no halts makes a rebuilt one a discrepancy" {
  expect session_of(quiet_after_limit, halts_header).reviews[0].discrepancy_count == 1
}

test "what the exchange published about times after the tape is shown, and isn't a discrepancy" {
  loaded = session_of(
    quiet_after_limit,
    halts_header + """
      A,15000000001,20000000001,LULD
      B,20000000001,,LULD

      """,
  )
  expect outcomes(loaded) == ["A matches_so_far", "B after_tape"]
  expect loaded.reviews.map(review => review.discrepancy_count) == [0, 0]
}

test "a file from a spreadsheet is read, with its byte-order mark and CR LF" {
  expect session_of(
    "\u{feff}instrument,A,Acme\r\nquote,1,A,1,2\r\n"
  ).reviews[0].timeline.states.size == 1
}

test "a refusal names the file and the line" {
  expect refusal("instrument,A,Acme\n\nquote,1,B,1,2\n")
    == `"tape.csv", line 3: no earlier instrument line has this symbol`
  expect refusal(quiet_after_limit, "")
    == `"halts.csv", line 1: expected the header symbol,start,end,reason`
  expect refusal("") == `"tape.csv": the tape has no instruments`
  expect read_session("missing.csv", none) fails Failure { .. }
}

test "a damaged line refuses the whole file, wherever it is" {
  at = each(1..=5)
  var lines = quiet_after_limit.lines().map(line => Text(line))
  lines.insert(at, "end")
  expect refusal(lines.join("\n") + "\n") == `"tape.csv", line ` + "{at + 1}: expected end,TIME"

  var halts = ["symbol,start,end,reason"] + List.filled(4, Text("A,5,9,LULD"))
  halts.insert(at, "A,5")
  expect refusal(quiet_after_limit, halts.join("\n") + "\n")
    == `"halts.csv", line ` + "{at + 1}: expected SYMBOL,START,END,REASON"
}

test "a long line is read, and one over 1 MiB is refused" {
  name = "x".repeat(1_000_000)
  expect session_of("instrument,A,{name}\n").reviews[0].instrument.name == name
  expect refusal("instrument,A,Acme\ninstrument,B,{name}{name}")
    == `"tape.csv", line 2: the line is longer than 1 MiB`
}

test "every kind of line may have 1 MiB, and no more, however it begins and ends" {
  (mark, ending) = (each("", "\u{feff}"), each("", "\n", "\r\n"))
  (start, extra) = (each("instrument,B,", "# "), each(0, 1, 9))
  line = start + "x".repeat((1 << 20) - start.size + extra)
  (text, number) = each(
    ("{mark}{line}\r\ninstrument,A,Acme{ending}", 1),
    ("{mark}instrument,A,Acme\n{line}{ending}", 2),
  )
  too_long = `"tape.csv", line ` + "{number}: the line is longer than 1 MiB"
  if_short: Text = if ending == "" { `"tape.csv", line 2: ` + cut_off } else { "it was accepted" }
  expect refusal(text) == if extra == 0 { if_short } else { too_long }
}

test "a comment that runs on into a damaged tail is refused" {
  expect refusal("instrument,A,Acme\n# noon" + "\u{0}".repeat(2 << 20))
    == `"tape.csv", line 2: the line is longer than 1 MiB`
}

test "a file that can't be read is refused for that reason" {
  Fs.files["tape.csv"] = copy quiet_after_limit.bytes
  _ = read_session("tape.csv", "missing.csv") catch failure {
    expect failure.message.unquoted() == `"missing.csv": no such file or folder`
    return
  }

  panic("it was accepted")
}

test "a disk that fails partway through a tape never gives a shorter timeline" {
  quotes = List.filled_by(6000, n => "quote,{n},A,{104 + n % 2},106\n").join("")
  Fs.files["tape.csv"] = copy "instrument,A,Acme\nband,0,A,95,105\n{quotes}".bytes
  simulate(() => {
    loaded = read_session("tape.csv", none) catch _ { return }
    expect loaded.reviews[0].timeline.states.size == 6000
  })
}

test "an instrument's timeline doesn't depend on the others, or on how they're interleaved" (
  steps: List<(Name, Gap, Bid)>,
) {
  var now = 0, lines = List<(Name, Text)>()
  for name in Name.all {
    lines.push((name, "instrument,{name},\nband,0,{name},2,5\n"))
  }

  for (name, gap, bid) in steps {
    now += gap * gap * second
    lines.push((name, "quote,{now},{name},{bid},{bid + 1}\n"))
  }

  mixed = session_of(lines.map(line => line.1).join(""))
  for position, name in Name.all {
    alone =
      session_of(lines.filter(line => line.0 == name).map(line => line.1).join("") + "end,{now}\n")
    expect outline(alone.reviews[0]) == outline(mixed.reviews[position])
  }
}

// A review's states, without the line numbers of their quotes.
fn outline(review: session.Review) -> List<Text> {
  review.timeline.states.map(state => "{state.phase} {state.start} {state.cause.quote.time}")
}

const sample_tape: [u8] = embed "../sample/tape.csv"
const sample_halts: [u8] = embed "../sample/halts.csv"

test "the sample session has the outcomes that it was written to show" {
  loaded = session_of(sample_tape.utf8_lossy(), sample_halts.utf8_lossy())
  expect outcomes(loaded) == [
    "ACME matches",
    "ACME start_differs",
    "BOLT not_published",
    "CRYO matches",
    "CRYO matches",
    "DUNE not_rebuilt",
    "ECHO matches",
    "FERN other_kind",
  ]
}

const cut_off = "the line has no ending, so the file may be cut off. "
  + "A whole file only needs the line ending added"

test "an ask that may have lost a digit is refused, until its line is ended" {
  text = acme_opening + "quote,34200000000000,ACME,99,101\nquote,34201000000000,ACME,99,10"
  expect refusal(text) == `"tape.csv", line 4: ` + cut_off
  expect phases(session_of(text + each("\n", "\r\n")))
    == [(:normal, 34_200 * second), (:limit(:down), 34_201 * second)]
}

test "a published file that stops in a reason or a comment is refused" {
  cut = halts_header + "ACME,34216000000000,34816000000000,LU"
  expect refusal(acme_tape(), cut) == `"halts.csv", line 2: ` + cut_off
  expect refusal(acme_tape(), "{cut}LD\n# more to co") == `"halts.csv", line 3: ` + cut_off
}

test "wherever a file is cut, it opens just if that's at a line's end" {
  (mark, ending, is_tape) = (each("", "\u{feff}"), each("\n", "\r\n"), each(true, false))
  lines: List<Text> = if is_tape {
    [`instrument,A,"Café, Inc."`, "band,0,A,95,105", "", "quote,1,A,99,101", "end,20", "# done"]
  } else {
    ["symbol,start,end,reason", "A,5,9,LULD", "", "# Café", `A,10,,"T1"`]
  }

  whole = mark + lines.join(ending) + ending
  (name, other) = if is_tape { ("tape.csv", "halts.csv") } else { ("halts.csv", "tape.csv") }
  Fs.files[other] = copy (if is_tape { Text(halts_header) } else { acme_tape() }).bytes
  for size in 1..=whole.size {
    kept = whole.bytes[..size]
    Fs.files[name] = copy kept
    var outcome = "it opened"
    _ = read_session("tape.csv", "halts.csv") catch failure { outcome = failure.message.unquoted() }
    line = kept.count(byte => byte == '\n') + 1
    expect outcome
      == if kept.ends_with("\n") { "it opened" } else { "\"{name}\", line {line}: {cut_off}" }
  }
}

// ACME's halt has this quote when it's five minutes old, and one with a price when it's ten.
fn session_with_quote_in_halt(prices: Str) -> Session {
  session_of(
    acme_tape(["quote,34516000000000,ACME,{prices}", "quote,34816000000000,ACME,101,101.04"]),
    "{halts_header}ACME,34216000000000,34816000000000,LULD\n",
  )
}

test "an empty quote doesn't reopen trading" {
  loaded = session_with_quote_in_halt(",")
  expect phases(loaded)
    == [(:limit(:up), 34_201 * second), (:halted, 34_216 * second), (:normal, 34_816 * second)]
  expect outcomes(loaded) == ["ACME matches"]
}

test "a quote with only one side does reopen trading" {
  loaded = session_with_quote_in_halt(each(",101", "101,"))
  expect phases(loaded).last() == (:normal, 34_516 * second)
  expect outcomes(loaded) == ["ACME end_differs"]
}

test "an empty quote resolves a limit state" {
  expect phases(session_of(acme_tape(["quote,34210000000000,ACME,,"])))
    == [(:limit(:up), 34_201 * second), (:normal, 34_210 * second)]
}

test "a halt for LULD Pause is compared, and shown with its whole reason" {
  loaded = session_of(acme_tape(), "{halts_header}ACME,34216000000000,36000000000000,LULD Pause\n")
  expect outcomes(loaded) == ["ACME matches"]
  expect screen_after("\rc", loaded)
    .contains("Matches          09:30:16.000000000 09:30:16.000000000 LULD Pause")
}

test "a reason that only has LULD in it is of another kind" {
  halts = "{halts_header}ACME,34216000000000,36000000000000,{each("LULDX", "Not LULD")}\n"
  expect outcomes(session_of(acme_tape(), halts)) == ["ACME not_published", "ACME other_kind"]
}
