import ./rows { Damage }

fn read_all(text: Str) -> (List<Entry>, TapeEnd) {
  var reader = Reader.new(), entries = List<Entry>()
  for line in text.lines() {
    if reader.add_line("{line}\n") is some(entry) { entries.push(entry) }
  }

  (entries, reader.end())
}

fn damage_in(text: Str) -> Damage? {
  _ = read_all(text) catch damage { return damage }
  none
}

test "every kind of line is read, with its number" {
  (entries, end) = read_all("""
    # A comment, with a " in it
    instrument,A,Acme
    instrument,B,"Bolt, Inc."

    band,31536000000000005,B,0,1.2345
    quote,9223372036854775806,A,10,
    end,9223372036854775807
    """)
  expect entries == [
    :instrument(Instrument { symbol: "A", name: "Acme" }),
    :instrument(Instrument { symbol: "B", name: "Bolt, Inc." }),
    :record(1, :band(Band { time: 31_536_000_000_000_005, line: 5, lower: 0, upper: 1.2345 })),
    :record(0, :quote(Quote { time: Int.max_value() - 1, line: 6, bid: 10, ask: none })),
  ]
  expect end == :end_line(Int.max_value())
}

test "instruments needn't be in time order with each other, and the latest record ends the tape" {
  expect read_all("instrument,A,\ninstrument,B,\nquote,9,A,1,2\nquote,3,B,1,2\nquote,3,B,,").1
    == :latest_record(9)
}

const damaged_lines: List<(Text, Problem)> = [
  ("trade,9,A,1,2", :unknown_kind),
  ("instrument,B", :bad_instrument),
  ("instrument,B,Bolt, Inc.", :bad_instrument),
  ("instrument,B,\"Bolt", :not_csv),
  ("instrument,B,Bo\"lt", :not_csv),
  ("quote,9,A,1,2\rquote,9,A,1,2", :not_csv),
  ("instrument,,Bolt", :bad_symbol),
  ("instrument,B ,Bolt", :bad_symbol),
  ("instrument,A,Again", :repeated_symbol),
  ("band,9,A,1", :bad_band),
  ("band,9,A,,2", :bad_price),
  ("band,9,A,2,2", :empty_band),
  ("band,9,A,3,2", :empty_band),
  ("band,9,A,-0.0001,2", :bad_price),
  ("quote,9,A,1,2,3", :bad_quote),
  ("quote,9.5,A,1,2", :bad_time),
  ("quote,-9,A,1,2", :bad_time),
  ("quote,,A,1,2", :bad_time),
  ("quote,9223372036854775808,A,1,2", :bad_time),
  ("quote,9,A,1.00001,2", :bad_price),
  ("quote,9,A,-1,2", :bad_price),
  ("quote,9,A,1,0.00", :zero_price),
  ("quote,9,B,1,2", :unknown_symbol),
  ("quote,4,A,1,2", :out_of_order),
  ("band,4,A,1,2", :out_of_order),
  ("end", :bad_end),
  ("end,4", :early_end),
  ("quote,31536000000000000,A,1,2", :mixed_clocks),
  ("band,31536000000000000,A,1,2", :mixed_clocks),
  ("end,31536000000000000", :mixed_clocks),
]

test "a damaged line is refused, with its number" {
  (line, problem) = each(damaged_lines)
  expect damage_in("instrument,A,Acme\nquote,5,A,1,2\n{line}") == Damage { line: 3, problem }
}

test "a record can't be earlier than its instrument's last band" {
  expect damage_in("instrument,A,Acme\nband,5,A,1,2\n{each("quote", "band")},4,A,1,2")
    == Damage { line: 3, problem: :out_of_order }
}

test "a time from midnight after one from 1970 is refused for its clock, and not for its order" {
  line = each("quote,5,A,1,2", "end,5")
  expect damage_in("instrument,A,Acme\nquote,31536000000000000,A,1,2\n{line}")
    == Damage { line: 3, problem: :mixed_clocks }
}

expect read_all("end,5\ninstrument,A,Acme") fails Damage { line: 2, problem: :after_end }

test "a line that isn't text, or is huge, is refused" {
  var reader = Reader.new()
  expect reader.add_line([0xff, '\n']) fails Damage { line: 1, problem: :not_utf8 }
  expect reader.add_line("x".repeat(2 << 20)) fails Damage { line: 2, problem: :too_long }
}
