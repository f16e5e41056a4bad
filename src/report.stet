// The session's rows as CSV, and the exit code that goes with them.
import csv
import market { Nanos }
import rules/comparison { Gap }
import rules/reconciliation { SessionRow }
import rules/session { Session }
import screen/wording { cut_off_warning, instant, summary, verdict_name }
import ./seconds

const header = "symbol,verdict,rebuilt_start,rebuilt_end,published_start,published_end,"
  + "start_gap,end_gap,reason,tape_line,published_line\n"

pub fn text(loaded: Session) -> Text {
  var out = Text(header)
  for row in loaded.reconciliation.rows {
    csv.add_exact_row(edit out, cells(row, loaded), ',', line_ending: :lf)
  }

  out
}

// For the claims: whether a cell doesn't begin as a formula does, and has no control character but
// a tab.
spec fn is_harmless(cell: Str) -> Bool {
  cell.get(0) is not some('=' | '+' | '-' | '@')
    and every point in utf8_chars(cell) { is_printable(point) }
}

spec fn is_printable(point: Int) -> Bool { point == 9 or 0x20 <= point < 0x7f or point >= 0xa0 }

fn cells(row: SessionRow, loaded: Session) -> List<Text> {
  claim result is [symbol, _, _, _, _, _, _, _, reason, _, _]
    and is_harmless(symbol)
    and is_harmless(reason)

  (ours, theirs) = (row.halts.rebuilt(), row.halts.published())
  gaps = row.halts.gaps()
  [
    text_cell(row.symbol),
    verdict_name(row.verdict),
    time_cell(ours?.start),
    time_cell(ours?.end),
    time_cell(theirs?.start),
    time_cell(theirs?.end),
    gap_cell(gaps?.start),
    gap_cell(gaps?.end),
    text_cell(theirs?.reason else ""),
    line_cell(tape_line(row, loaded)),
    line_cell(theirs?.line),
  ]
}

// Text from an input file, with nothing left for a spreadsheet to run or a terminal to obey.
fn text_cell(given: Str) -> Text {
  claim is_harmless(result)

  var masked = ""
  for letter in given.chars {
    is_control = letter is '\u{0}'..='\u{1f}' | '\u{7f}'..='\u{9f}'
    masked.push_char(if is_control and letter != '\t' { '?' } else { letter })
  }

  if masked.get(0) is some('=' | '+' | '-' | '@') { "'{masked}" } else { masked }
}

fn time_cell(time: Nanos?) -> Text { time.map(at => instant(at)) else "" }

fn line_cell(line: Size?) -> Text { line.map(number => "{number}") else "" }

fn gap_cell(gap: Gap?) -> Text {
  if gap is some(:nanos(nanos)) { seconds.text_of(nanos) } else { "" }
}

// A halt has the cause of its limit state.
fn tape_line(row: SessionRow, loaded: Session) -> Size? {
  (place, halt) = (try row.place, try row.halts.rebuilt())
  loaded.reviews[place.review].timeline.states[halt.state].cause.line()
}

// The lines for standard error.
pub fn remarks(loaded: Session) -> Text {
  warning = cut_off_warning(loaded.end).map(line => "{line}\n") else ""
  "{summary(loaded)}\n{warning}"
}

pub fn exit_code(loaded: Session) -> u8 {
  claim result == 0 or result == 3
  claim (result == 0)
    == (loaded.end is :end_line(_) and loaded.reconciliation.counts.discrepancies == 0)

  may_be_cut_off = loaded.end is not :end_line(_)
  if may_be_cut_off or loaded.reconciliation.counts.discrepancies > 0 { 3 } else { 0 }
}
