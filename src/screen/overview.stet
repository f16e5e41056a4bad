// The session page, which has the halts of every instrument in one table.
import extra/term_ui as ui
import extra/tui { Style }
import rules/reconciliation { Place, SessionRow }
import rules/session { Session }
import ./halt_panel
import ./stepping { step }
import ./wording {
  clock, clock_width, cut_off_warning, none_published, summary, verdict_name, verdict_style,
  warning_style,
}

// `shown` has the positions of the session's rows that are in the table, and `selected` is a row of
// that. It's frozen since each key copies the state.
pub type Overview { shows_all: Bool, shown: Frozen<List<Size>>, selected: Size = 0 }

pub fn Overview.new(session: Session) -> Overview {
  Overview { shows_all: false, shown: Frozen.of(positions(session, false)) }
}

fn positions(session: Session, shows_all: Bool) -> List<Size> {
  var found = List<Size>()
  for position, row in session.reconciliation.rows {
    if shows_all or row.verdict.is_discrepancy() { found.push(position) }
  }

  found
}

// If this hides the selected row, it selects the next that's shown, or else the last.
fn Overview.switch_rows(edit self, session: Session) {
  was_selected = @shown.get(@selected) else 0
  @shows_all = not @shows_all
  @shown = Frozen.of(positions(session, @shows_all))
  @selected = @shown.find_where(position => position >= was_selected) else max(@shown.size - 1, 0)
}

// Returns a row's place in its instrument's comparison when the user opens it.
pub fn Overview.show(edit self, session: Session) -> Place? {
  ui.row(gap: 2, () => {
    ui.label("Session", style: ui.theme().focus)
    if session.has_published {
      ui.label(if @shows_all { "All rows" } else { "Discrepancies" }, style: Style { bold: true })
    }
  })

  ui.text(summary(session))
  if cut_off_warning(session.end) is some(warning) { ui.text(warning, style: warning_style) }

  var opened: Place? = none
  if @shown.is_empty() {
    ui.text(
      if not session.has_published {
        none_published
      } else if @shows_all {
        "No halts were rebuilt or published."
      } else {
        "There are no discrepancies."
      }
    )
    ui.spacer()
  } else {
    opened = @show_rows(session.reconciliation.rows)
  }

  if session.has_published
      and ui.is_pressed(:char('a'), help: if @shows_all { "discrepancies" } else { "all" }) {
    @switch_rows(session)
  }

  opened
}

const columns = [
  ui.TableColumn { title: "Symbol", width: :at_most(24) },
  ui.TableColumn { title: "Verdict", width: :fixed(16) },
  ui.TableColumn { title: "Start", width: :fixed(clock_width) },
  ui.TableColumn { title: "Published reason" },
]

fn Overview.show_rows(edit self, rows: [SessionRow]) -> Place? {
  @selected = ui.table_list("session", columns, @shown.size, @selected, (index, column) => {
    row = rows[@shown[index]]
    text: Text = match column {
      0 => row.symbol
      1 => verdict_name(row.verdict)
      2 => clock(row.halts.start())
      else => if row.halts.published() is some(halt) { halt.reason } else { "-" }
    }

    ui.label(text, style: verdict_style(row.verdict))
  })

  step(edit @selected, @shown.size)
  row = rows[@shown[@selected]]
  halt_panel.show(row.halts, row.verdict, @selected, @shown.size)
  if row.place is not none and ui.is_pressed(:enter, help: "open") { row.place } else { none }
}
