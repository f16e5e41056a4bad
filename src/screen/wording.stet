// How times, prices, states and verdicts are written, on the screen and in the report.
pub module

import market { Nanos, Price, TapeEnd, minute, second }
import time
import extra/tui { Style }
import rules/session { Session }
import rules/timeline { Phase }
import rules/verdicts { Verdict }

const hour = 60 * minute
const day = 24 * hour

pub const clock_width = 18

// The time of day, to the nanosecond.
pub fn clock(at: Nanos) -> Text { "{short_clock(at)}.{(at % second).zero_pad(9)}" }

pub fn short_clock(at: Nanos) -> Text {
  [at % day / hour, at % hour / minute, at % minute / second]
    .map(part => part.zero_pad(2))
    .join(":")
}

// Adds the UTC date to a time of 24 hours or more, on either clock. So on a tape that counts from
// midnight, the second day is 1970-01-02.
pub fn instant(at: Nanos) -> Text {
  if at < day { return clock(at) }
  "{time.date(Moment.from_seconds(at / second))} {clock(at)} UTC"
}

// Leaves out the date if it's that of `start`, which is shown nearby.
pub fn instant_beside(at: Nanos, start: Nanos) -> Text {
  if at / day == start / day { clock(at) } else { instant(at) }
}

pub fn exact_length(length: Nanos) -> Text {
  var fraction = ".{(length % second).zero_pad(9)}"
  while fraction.ends_with("0") { _ = fraction.pop() }
  seconds = "{length % minute / second}{fraction.trim_suffix(".")}s"
  if length < minute { return seconds }
  minutes = "{length % hour / minute}m {seconds}"
  if length < hour { minutes } else { "{length / hour}h {minutes}" }
}

// This rounds down, so a limit state that was resolved in time never reads as 15s.
pub fn short_length(length: Nanos) -> Text {
  millisecond = second / 1000
  if 0 < length < millisecond { return "<0.001s" }
  if length >= hour { return "{length / hour}h {length % hour / minute}m" }
  exact_length(length - length % if length < minute { millisecond } else { second })
}

// At least two decimals, and all that aren't zero.
pub fn price(amount: Price?) -> Text {
  (amount else return "none").text().trim_suffix("0").trim_suffix("0")
}

pub table phase_name(phase: Phase) -> Str {
  :normal       => "Normal"
  :limit(:up)   => "Limit up"
  :limit(:down) => "Limit down"
  :halted       => "Halted"
}

pub table phase_style(phase: Phase) -> Style {
  :normal   => Style {}
  :limit(_) => Style { color: :yellow }
  :halted   => Style { color: :red, bold: true }
}

pub table verdict_name(verdict: Verdict) -> Str {
  :matches          => "Matches"
  :matches_so_far   => "Matches so far"
  :within_tolerance => "Within tolerance"
  :start_differs    => "Start differs"
  :end_differs      => "End differs"
  :not_published    => "Not published"
  :not_rebuilt      => "Not rebuilt"
  :excused          => "Already halted"
  :other_kind       => "Other kind"
  :after_tape       => "After the tape"
  :not_on_tape      => "Not on the tape"
}

pub fn verdict_style(verdict: Verdict) -> Style {
  match verdict.standing {
    :agreed => Style { color: :green }
    :discrepancy => discrepancy_style
    :unchecked => Style {}
  }
}

pub const discrepancy_style: Style = Style { color: :red, bold: true }
pub const warning_style: Style = Style { color: :yellow }

pub const none_published =
  "No published halts were given. Name their file after the tape on the command line."

// This fits in 80 columns, even with a date.
pub fn cut_off_warning(end: TapeEnd) -> Text? {
  warning = "No end line: the tape may be cut off"
  match end {
    :end_line(_) => none
    :latest_record(time) => "{warning} after {instant(time)}"
    :no_time => warning
  }
}

pub fn summary(session: Session) -> Text {
  counts = session.reconciliation.counts
  [
    "{counts.agreed.with_commas()} agreed",
    counts.discrepancies.with_noun("discrepancy", "discrepancies"),
    "{counts.unchecked.with_commas()} unchecked",
    "tolerance {exact_length(session.tolerance)}",
  ].join(", ")
}

expect clock(570 * minute + 7) == "09:30:00.000000007"
expect instant(day - 1) == "23:59:59.999999999"
expect instant(1_799_245_800_000_000_001) == "2027-01-06 14:30:00.000000001 UTC"
expect instant(Int.max_value()) == "2262-04-11 23:47:16.854775807 UTC"

expect [0, 1, 10 * second, 305 * second + 500, 25 * hour].map(length => exact_length(length))
  == ["0s", "0.000000001s", "10s", "5m 5.0000005s", "25h 0m 0s"]

expect [0, 1, 15 * second - 1, 15 * second, 5 * minute - 1, 90 * minute].map(
  length => short_length(length)
) == ["0s", "<0.001s", "14.999s", "15s", "4m 59s", "1h 30m"]

expect price(100) == "100.00" and price(0.125) == "0.125" and price(0.1201) == "0.1201"
expect price(none) == "none"
