// The keys that every table of states or halts shares.
import extra/term_ui as ui

// Left and Right step too, as Up and Down do in the table.
pub fn step(edit selected: Size, count: Size) {
  if ui.is_pressed(:left, help: "previous") and selected > 0 { selected -= 1 }
  if ui.is_pressed(:right, help: "next") and selected + 1 < count { selected += 1 }
}
