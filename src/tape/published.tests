pub const halts_header = "symbol,start,end,reason\n"

fn read_all(text: Str) -> List<PublishedHalt> {
  var reader = Reader.new()
  for line in text.lines() { reader.add_line("{line}\n") }
  reader.finish()
}

test "halts are read, with or without an end" {
  expect read_all("{halts_header}A,5,9,LULD\n\nB,7,,T1\n") == [
    PublishedHalt { line: 2, symbol: "A", start: 5, end: 9, reason: "LULD" },
    PublishedHalt { line: 4, symbol: "B", start: 7, end: none, reason: "T1" },
  ]
  expect read_all(halts_header) == []
}

test "only LULD and LUDP are halts for a limit" {
  halts = read_all("{halts_header}A,1,,LULD\nA,1,,ludp\nA,1,,T1\nA,1,,news")
  expect halts.map(halt => halt.is_for_limit()) == [true, true, false, false]
  expect read_all("{halts_header}A,1,,{each("luld", "LUDP")}")[0].is_for_limit()
  expect not read_all("{halts_header}A,1,,{each("LU", "LUDS", "LULD2", "XLUDP")}")[0].is_for_limit()
}

test "the first word decides, in any case, whatever follows it" (is_lower: [Bool; 6]) {
  (word, is_for_limit) = each(
    (each("LULD", "LUDP"), true),
    (each("LUL", "LULDX", "XLUDP", "LULD-1", "LUDP:", "NOT", "T1"), false),
  )

  space = each(" ", "  ", "\t", "\u{a0}", "\u{3000}")
  reason = List
      .filled_by(word.size, at => {
        letter = word[at..at + 1]
        if is_lower[at] { letter.lower_ascii() } else { Text(letter) }
      })
      .join("")
    + each("", "{space}Pause", "{space}LULD", "{space}trading pause (é)")
  [halt] = read_all("{halts_header}A,1,,{reason}") else panic("there's one row")
  expect halt.is_for_limit() == is_for_limit and halt.reason == reason
}

test "the header is required" {
  expect read_all(each("", "A,5,9,LULD", "instrument,A,Acme")) fails Damage {
    line: 1,
    problem: :no_header,
  }
}

test "a damaged halt is refused, with its line" {
  expect read_all("{halts_header}A,5,9") fails Damage { line: 2, problem: :bad_halt }
  expect read_all("{halts_header}A,09:30,9,LULD") fails Damage { line: 2, problem: :bad_time }
  expect read_all("{halts_header}A,5,5,LULD") fails Damage { line: 2, problem: :empty_halt }
  expect read_all("{halts_header}A,5,4,LULD") fails Damage { line: 2, problem: :empty_halt }
  expect read_all("{halts_header}A ,5,9,LULD") fails Damage { line: 2, problem: :bad_symbol }
  expect read_all("{halts_header}A,5,9, LULD") fails Damage { line: 2, problem: :bad_reason }
  expect read_all("{halts_header},5,9,LULD") fails Damage { line: 2, problem: :bad_symbol }
}

test "a space that isn't ASCII can't make another reason or symbol" {
  space = each("\u{a0}", "\u{2009}", "\u{202f}", "\u{3000}")
  expect read_all("{halts_header}A,5,9,{each("LULD{space}", "{space}LULD")}") fails Damage {
    line: 2,
    problem: :bad_reason,
  }

  expect read_all("{halts_header}A{space},5,9,LULD") fails Damage { line: 2, problem: :bad_symbol }
}
