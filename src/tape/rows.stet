// Splits an input file's lines into cells, and says what can be wrong with one.
pub module

import csv
import market { Nanos }
import unicode
import market/clocks { fits_neither_clock }

// The longest line, without its ending or a byte-order mark.
pub const max_line_bytes = 1 << 20
pub const byte_order_mark = "\u{feff}"

pub table Problem | message: Str {
  not_utf8        | "the line isn't UTF-8"
  too_long        | "the line is longer than 1 MiB"
  cut_off         | "the line has no ending, so the file may be cut off. A whole file only needs the line ending added"
  not_csv         | "the line has a stray quotation mark or carriage return"
  unknown_kind    | "expected a line that begins with instrument, band, quote or end"
  bad_instrument  | "expected instrument,SYMBOL,NAME"
  bad_band        | "expected band,TIME,SYMBOL,LOWER,UPPER"
  bad_quote       | "expected quote,TIME,SYMBOL,BID,ASK"
  bad_end         | "expected end,TIME"
  bad_time        | "a time has to be a whole number of nanoseconds, from 0 to 2^63 - 1"
  no_clock        | "times must be in nanoseconds, and this one is too large to count from midnight, and too small to count from 1970"
  bad_price       | "a price has to be a number with at most four decimals, and not negative"
  zero_price      | "a bid or an ask can't be 0, so leave a missing one empty"
  empty_band      | "the lower band has to be below the upper band"
  bad_symbol      | "a symbol can't be empty, or begin or end with a space"
  comment_symbol  | "a symbol can't begin with #, since its published halts would be comments"
  repeated_symbol | "an earlier instrument line has this symbol"
  unknown_symbol  | "no earlier instrument line has this symbol"
  out_of_order    | "the time is before that of this instrument's previous record"
  early_end       | "the end is before one of the tape's records"
  mixed_clocks    | "this time and the tape's first count differently, one from midnight and the other from 1970"
  after_end       | "nothing may follow the end line"
  no_header       | "expected the header symbol,start,end,reason"
  bad_halt        | "expected SYMBOL,START,END,REASON"
  bad_reason      | "a reason can't be empty, or begin or end with a space"
  empty_halt      | "a halt has to end after it starts"
  other_clock     | "the files count time differently, one from midnight and the other from 1970"
}

pub data Damage { line: Size, problem: Problem }

// A row as the CSV library split it. Only the claims use this.
pub data Row { line: Size, cells: List<Text> }

internal const comment_mark = '#'

// CSV with one row on each line. `line` is the number of the last line that was added.
internal type Rows { reader: csv.LineReader, internal line: Size = 0 }

internal fn Rows.new() -> Rows {
  Rows { reader: csv.line_reader_with(csv.Options { comment: comment_mark }) }
}

// Takes a line with its ending. Returns false for an empty line or a comment.
internal fn Rows.add_line(edit self, bytes: [u8]) -> Bool {
  claim @line == old @line + 1
  claim if succeeds { bytes.last() == '\n' }

  @line += 1
  text =
    without_ending(if @line == 1 { bytes.strip_prefix(byte_order_mark) else bytes } else { bytes })
  if text.size > max_line_bytes { fail @damage(:too_long) }
  if bytes.last() != '\n' { fail @damage(:cut_off) }
  match @reader.add_line(text) {
    :row => true
    :need_input => if @reader.is_mid_row() { fail @damage(:not_csv) } else { false }
    :invalid(:invalid_utf8) => fail @damage(:not_utf8)
    :invalid(_) => fail @damage(:not_csv)
  }
}

fn without_ending(line: [u8]) -> [u8] {
  rest = line.strip_suffix("\n") else line
  rest.strip_suffix("\r") else rest
}

internal fn Rows.cells(self) -> [Text] { @reader.row }

internal fn Rows.damage(self, problem: Problem) -> Damage { Damage { line: @line, problem } }

internal fn parse_time(cell: Str) -> Nanos {
  time = Nanos.of(cell.parse_digits(10) else fail Problem.bad_time) else fail Problem.bad_time
  if fits_neither_clock(time) { fail Problem.no_clock }
  time
}

// Symbols and reasons are compared by their spelling, so a stray space would quietly make another.
internal fn is_code(cell: Str) -> Bool { not cell.is_empty() and unicode.trim(cell) == cell }

internal fn parse_symbol(cell: Str) -> Text {
  if not is_code(cell) { fail Problem.bad_symbol }
  cell
}
