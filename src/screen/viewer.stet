// The page for one instrument.
import market { Nanos, Tolerance }
import extra/term_ui as ui
import extra/tui { Style }
import rules/comparison { ComparisonRow }
import rules/session { Review }
import rules/timeline { Timeline }
import ./halts
import ./states
import ./strip
import ./wording { discrepancy_style, none_published }

// With fewer rows than this, the table needs the room that the strip would take.
const rows_for_strip = 18

// `state` is the selected row of the timeline, and `halt` that of the comparison.
pub type Viewer { is_comparing: Bool = false, state: Size = 0, halt: Size = 0 }

pub fn Viewer.new() -> Viewer { Viewer {} }

// Opens on this row of the comparison.
pub fn Viewer.comparing(halt: Size) -> Viewer { Viewer { is_comparing: true, halt } }

pub fn Viewer.show(edit self, review: Review, tolerance: Tolerance) {
  ui.with_size((_, rows) => {
    show_heading(review)
    if rows >= rows_for_strip { strip.show(review, @selected_time(review)) }
    if @is_comparing { @show_comparison(review, tolerance) } else { @show_timeline(review) }
  })
}

fn Viewer.selected_time(self, review: Review) -> Nanos? {
  if not @is_comparing { return review.timeline.states.get(@state)?.start }
  rows = try review.comparison
  rows.get(@halt)?.start()
}

fn Viewer.show_timeline(edit self, review: Review) {
  states.show(review.timeline, edit @state)
  if not review.halts.is_empty() and ui.is_pressed(:char('h'), help: "next halt") {
    @state = (review.halts.first_where(halt => halt.state > @state) else review.halts[0]).state
  }

  if ui.is_pressed(:char('c'), help: "compare") {
    @is_comparing = true
    if review.comparison is some(rows)
        and rows.find_where(row => row.rebuilt()?.state == @state) is some(index) {
      @halt = index
    }
  }
}

fn Viewer.show_comparison(edit self, review: Review, tolerance: Tolerance) {
  if review.comparison is some(rows) and not rows.is_empty() {
    halts.show(rows, review.timeline.now, tolerance, edit @halt)
    if ui.is_pressed(:enter, help: "go to") {
      (@is_comparing, @state) = (false, state_of(rows[@halt], review.timeline))
    }
  } else {
    ui.text(
      if review.comparison is none {
        none_published
      } else {
        "No halts were rebuilt or published for this instrument."
      }
    )
    ui.spacer()
  }

  if ui.is_pressed(:char('c'), help: "timeline") { @is_comparing = false }
}

// The rebuilt halt, or else the state that was in force when the published one began. That's the
// first state if it began before them all.
fn state_of(row: ComparisonRow, timeline: Timeline) -> Size {
  if row.rebuilt() is some(halt) { return halt.state }
  max(timeline.states.partition_point(state => state.start <= row.start()) - 1, 0)
}

fn show_heading(review: Review) {
  limits = review.limit_count.with_noun("limit state", "limit states")
  ui.row(gap: 2, () => {
    ui.label(review.instrument.symbol, style: ui.theme().focus)
    ui.label(review.instrument.name, style: Style { bold: true }, width: :fill)
    ui.label("{limits}, {review.halts.size.with_noun("halt", "halts")}")
    if review.discrepancy_count > 0 {
      discrepancies = review.discrepancy_count.with_noun("discrepancy", "discrepancies")
      ui.label(discrepancies, style: discrepancy_style)
    }
  })
}
