// The page for one instrument.
import extra/term_ui as ui
import extra/tui { Style }
import rules/session { Review }
import ./states

// `state` is the selected row of the timeline.
pub type Viewer { state: Size = 0 }

pub fn Viewer.new() -> Viewer { Viewer {} }

pub fn Viewer.show(edit self, review: Review) {
  show_heading(review)
  states.show(review.timeline, edit @state)
  if not review.halts.is_empty() and ui.is_pressed(:char('h'), help: "next halt") {
    @state = (review.halts.first_where(halt => halt.state > @state) else review.halts[0]).state
  }
}

fn show_heading(review: Review) {
  limits = review.limit_count.with_noun("limit state", "limit states")
  ui.row(gap: 2, () => {
    ui.label(review.instrument.symbol, style: ui.theme().focus)
    ui.label(review.instrument.name, style: Style { bold: true }, width: :fill)
    ui.label("{limits}, {review.halts.size.with_noun("halt", "halts")}")
  })
}
