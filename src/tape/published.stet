// Reads the exchange's published halts a line at a time. README.md describes the format.
pub module

import market { PublishedHalt }
import ./rows { Damage, Problem, Rows, is_code, parse_symbol, parse_time }

// `halts` is none until the header has been read.
pub type Reader { rows: Rows, halts: List<PublishedHalt>? = none }

pub fn Reader.new() -> Reader { Reader { rows: Rows.new() } }

pub fn Reader.add_line(edit self, bytes: [u8]) fails Damage {
  if not @rows.add_line(bytes) { return }
  if edit @halts is some(halts) {
    halt = parse_halt(@rows.cells()) catch problem { fail @rows.damage(problem) }
    halts.push(halt)
  } else if @rows.cells() is ["symbol", "start", "end", "reason"] {
    @halts = []
  } else {
    fail @rows.damage(:no_header)
  }
}

// An empty file is refused, since it's likelier to be a failed download than a day with no halts.
pub fn Reader.finish(take self) -> List<PublishedHalt> fails Damage {
  @halts else fail Damage { line: @rows.line + 1, problem: :no_header }
}

fn parse_halt(cells: [Text]) -> PublishedHalt {
  [symbol, start_cell, end_cell, reason] = cells else fail Problem.bad_halt
  start = parse_time(start_cell)
  end = if end_cell.is_empty() { none } else { some(parse_time(end_cell)) }
  if end is some(time) and time <= start { fail Problem.empty_halt }
  if not is_code(reason) { fail Problem.bad_reason }
  PublishedHalt { symbol: parse_symbol(symbol), start, end, reason }
}
