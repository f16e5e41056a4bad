// The rows of the panel below a table.
import extra/term_ui as ui

// Shows each value beside its title. A long one wraps, since the panel mustn't lose a digit.
pub fn show(facts: [(Str, Text)]) {
  title_width = facts.map(((title, _)) => title.size).max() else return
  for (title, value) in facts {
    ui.row(gap: 2, () => {
      ui.label(title, width: :fixed(title_width))
      ui.text(value, width: :fill)
    })
  }
}
