// The whole session at a glance. Each kind of state has its own lane, since a limit state is
// usually much shorter than a column, and its halt would hide it.
import market { Nanos }
import extra/term_ui as ui
import extra/tui { Frame, Style }
import rules/session { Review }
import rules/timeline { State }
import ./wording { phase_style, short_clock }

const margin = 10

// Spreads the times from `first` to `last` over `width` columns.
type Scale { first: Nanos, last: Nanos, width: Size } where first <= last, width > 0

fn Scale.column_of(self, time: Nanos) -> Int {
  require @first <= time <= @last
  claim 0 <= result < @width

  Int(i128(time - @first) * @width / (i128(@last - @first) + 1))
}

// It runs from the instrument's first quote to the end of the tape. `marked` is the selected time.
pub fn show(review: Review, marked: Nanos?) {
  first = review.timeline.states.first() else return
  height = if review.comparison is none { 3 } else { 4 }
  ui.canvas(height: :fixed(height), (edit frame) => {
    if frame.columns <= margin { return }
    scale = Scale { first: first.start, last: review.timeline.now, width: frame.columns - margin }
    draw_limits(edit frame, scale, review.timeline.states)
    draw_halts(edit frame, scale, review)
    draw_axis(edit frame, scale, height - 1, marked)
  })
}

fn draw_lane(edit frame: Frame, scale: Scale, row: Size, title: Str) {
  frame.put(0, row, title, Style {})
  frame.put(margin, row, "·".repeat(scale.width), Style { dim: true })
}

// This searches for each column's states, so it's quick however many there are.
fn draw_limits(edit frame: Frame, scale: Scale, states: [State]) {
  draw_lane(edit frame, scale, 0, "Limits")
  var first = 0
  for column in 0..scale.width {
    end = states.partition_point(state => scale.column_of(state.start) <= column)
    if states[first..end].first_where(state => state.phase is :limit(_)) is some(state) {
      mark = if state.phase is :limit(:up) { "▲" } else { "▼" }
      frame.put(margin + column, 0, mark, phase_style(state.phase))
    }

    // The last of them runs on into the next column.
    first = end - 1
  }
}

fn draw_halts(edit frame: Frame, scale: Scale, review: Review) {
  draw_lane(edit frame, scale, 1, "Halts")
  for halt in review.halts {
    draw_span(edit frame, scale, 1, halt.start, halt.end, "█", phase_style(:halted))
  }

  rows = review.comparison else return
  draw_lane(edit frame, scale, 2, "Published")

  // Halts for a limit are drawn last, so that no other kind covers one.
  for halt in rows.filter_map(row => row.published()).sorted_by(halt => halt.is_for_limit()) {
    mark = if halt.is_for_limit() { "█" } else { "░" }
    draw_span(edit frame, scale, 2, halt.start, halt.end, mark, Style { color: :cyan })
  }
}

// Draws the part of a halt that's within the scale.
fn draw_span(
  edit frame: Frame,
  scale: Scale,
  row: Size,
  start: Nanos,
  end: Nanos?,
  mark: Str,
  style: Style,
) {
  first = max(start, scale.first)
  last = min(if end is some(time) { time - 1 } else { scale.last }, scale.last)
  if first > last { return }
  column = scale.column_of(first)
  frame.put(margin + column, row, mark.repeat(scale.column_of(last) - column + 1), style)
}

fn draw_axis(edit frame: Frame, scale: Scale, row: Size, marked: Nanos?) {
  column = if marked is some(time) and scale.first <= time <= scale.last {
    some(scale.column_of(time))
  } else {
    none
  }

  // The last time gives way to the mark.
  last = short_clock(scale.last)
  last_column = scale.width - last.size
  frame.put(1, row, short_clock(scale.first), Style { dim: true })
  if last_column >= 0 and not (column is some(at) and at >= last_column) {
    frame.put(margin + last_column, row, last, Style { dim: true })
  }

  if column is some(at) { frame.put(margin + at, row, "^", Style { bold: true }) }
}
