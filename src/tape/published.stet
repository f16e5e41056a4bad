// Reads the exchange's published halts a line at a time. README.md describes the format.
pub module

import market { PublishedHalt, TapeEnd }
import market/clocks { clashes_with_tape, halt_fits_a_clock, halt_is_on_clock_of }
import ./rows { Damage, Problem, Row, Rows, is_code, parse_symbol, parse_time }

// Whether a row says just what this halt does.
spec fn spells(row: Row, halt: PublishedHalt) -> Bool {
  row.cells is [symbol, start, end, reason]
    and halt.line == row.line
    and halt.symbol == symbol
    and halt.start == start.parse_digits(10)
    and (if end.is_empty() {
      halt.end is none
    } else {
      halt.end is some(time) and time == end.parse_digits(10)
    })
    and halt.reason == reason
}

// Whether the rows are the header, and then one for each of these halts.
pub spec fn are_halts_in(halts: [PublishedHalt], rows: [Row]) -> Bool {
  rows.size == halts.size + 1
    and rows[0].cells is ["symbol", "start", "end", "reason"]
    and every index, halt in halts { spells(rows[index + 1], halt) }
}

// `halts` is none until the header has been read. `accepted` has each row that wasn't refused.
pub type Reader {
  rows: Rows,
  halts: List<PublishedHalt>? = none,
  pub readonly accepted: ProofOnly<List<Row>> = proof_only([]),
}
  claim if @halts is some(halts) { are_halts_in(halts, @accepted) } else { @accepted.size == 0 }
  claim if @halts is some(halts) {
    every halt in halts { halt_fits_a_clock(halt) }
  }

pub fn Reader.new() -> Reader { Reader { rows: Rows.new() } }

pub fn Reader.add_line(edit self, bytes: [u8]) fails Damage {
  // Every row that the CSV library finds is accepted or refused, so none is skipped.
  claim if succeeds {
    any Rows.add_line(_, given) returned _ { given == bytes }
  }

  claim @accepted
    == old @accepted
      + if succeeds and Rows.add_line returned true {
        [Row { line: @rows.line, cells: @rows.cells() }]
      } else {
        []
      }

  if not @rows.add_line(bytes) { return }
  if edit @halts is some(halts) {
    halt = parse_halt(@rows.cells(), @rows.line) catch problem { fail @rows.damage(problem) }
    halts.push(halt)
  } else if @rows.cells() is ["symbol", "start", "end", "reason"] {
    @halts = []
  } else {
    fail @rows.damage(:no_header)
  }

  @accepted = proof_only(@accepted + [Row { line: @rows.line, cells: @rows.cells() }])
}

// An empty file is refused, since it's likelier to be a failed download than a day with no halts.
pub fn Reader.finish(take self) -> List<PublishedHalt> fails Damage {
  claim if succeeds { are_halts_in(result, (old self).accepted) }
  claim if succeeds {
    every halt in result { halt_fits_a_clock(halt) }
  }

  @halts else fail Damage { line: @rows.line + 1, problem: :no_header }
}

// Refuses the first halt whose start or end counts the other way from the tape's end.
pub fn refuse_other_clock(halts: [PublishedHalt], tape_end: TapeEnd) fails Damage {
  claim succeeds == every halt in halts { halt_is_on_clock_of(halt, tape_end) }

  for halt in halts {
    if clashes_with_tape(halt.start, tape_end)
        or (halt.end is some(end) and clashes_with_tape(end, tape_end)) {
      fail Damage { line: halt.line, problem: :other_clock }
    }
  }
}

fn parse_halt(cells: [Text], line: Size) -> PublishedHalt {
  [symbol, start_cell, end_cell, reason] = cells else fail Problem.bad_halt
  start = parse_time(start_cell)
  end = if end_cell.is_empty() { none } else { some(parse_time(end_cell)) }
  if end is some(time) and time <= start { fail Problem.empty_halt }
  if not is_code(reason) { fail Problem.bad_reason }
  PublishedHalt { line, symbol: parse_symbol(symbol), start, end, reason }
}
