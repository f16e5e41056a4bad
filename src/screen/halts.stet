// The table that compares one instrument's rebuilt and published halts.
import market { Nanos, Tolerance }
import extra/term_ui as ui
import rules/comparison { ComparisonRow }
import rules/verdicts { verdict_of }
import ./halt_panel
import ./stepping { step }
import ./wording { clock, clock_width, verdict_name, verdict_style }

const columns = [
  ui.TableColumn { title: "Verdict", width: :fixed(16) },
  ui.TableColumn { title: "Rebuilt start", width: :fixed(clock_width) },
  ui.TableColumn { title: "Published start", width: :fixed(clock_width) },
  ui.TableColumn { title: "Published reason" },
]

pub fn show(rows: [ComparisonRow], tape_end: Nanos, tolerance: Tolerance, edit selected: Size) {
  selected = ui.table_list("halts", columns, rows.size, selected, (index, column) => {
    row = rows[index]
    verdict = verdict_of(row, tape_end, tolerance)
    text: Text = match column {
      0 => verdict_name(verdict)
      1 => if row.rebuilt() is some(halt) { clock(halt.start) } else { "-" }
      2 => if row.published() is some(halt) { clock(halt.start) } else { "-" }
      else => if row.published() is some(halt) { halt.reason } else { "-" }
    }

    ui.label(text, style: verdict_style(verdict))
  })

  step(edit selected, rows.size)
  row = rows[selected]
  halt_panel.show(row, verdict_of(row, tape_end, tolerance), selected, rows.size)
}
