// The list of instruments, ranked by what the user has typed.
import text_search
import unicode
import extra/fuzzy
import extra/term_ui as ui
import extra/tui { Run, Style }
import rules/session { Review, Session }
import ./wording { cut_off_warning, discrepancy_style, warning_style }

// `labels` has each instrument's symbol and name. It's frozen since each key copies the state.
// `ranked` has the positions of those that match, best first, and `selected` is a row of that.
pub type Picker {
  labels: Frozen<List<Text>>,
  typed: Text = "",
  ranked: List<Size> = [],
  selected: Size = 0,
}

pub fn Picker.new(session: Session) -> Picker {
  var picker = Picker { labels: Frozen.of(session.reviews.map(review => label_of(review))) }
  picker.rank(session)
  picker
}

fn label_of(review: Review) -> Text { "{review.instrument.symbol} {review.instrument.name}" }

// A capital would make the search match case, and people type symbols in capitals.
fn Picker.query(self) -> fuzzy.Query { fuzzy.query(unicode.lower(@typed)) }

fn Picker.rank(edit self, session: Session) {
  @ranked = @query().best_match_indexes(@labels.value, @labels.size)
  @selected = 0

  // A whole symbol comes first, however well other names match. Of symbols that differ only in
  // accents or case, the one that's spelled most like it wins.
  word = @typed.trim()
  (folded, caseless) = (text_search.fold(word), unicode.name_key(word))
  @ranked.sort_by(position => {
    symbol = session.reviews[position].instrument.symbol[..]
    (text_search.fold(symbol) != folded, unicode.name_key(symbol) != caseless, symbol != word)
  })
}

// Returns an instrument's position when the user picks it.
pub fn Picker.show(edit self, session: Session) -> Size? {
  var is_picked = false
  ui.panel("Find an instrument", height: :fill, padding: (1, 0), () => {
    ui.row(gap: 1, () => {
      ui.label(">", style: ui.theme().focus)
      is_picked =
        ui.text_input("search", edit @typed, placeholder: "Type part of a symbol or a name")
      if ui.is_pressed(:escape, help: "clear") { @typed.clear() }
      if ui.has_changed("typed", @typed) { @rank(session) }
      ui.label(
        "{@ranked.size.with_commas()} of {@labels.size.with_commas()}",
        style: ui.theme().muted,
      )
    })

    ui.separator()
    if @ranked.is_empty() { ui.label("No instrument matches.") } else { @show_matches(session) }
  })

  if cut_off_warning(session.end) is some(warning) { ui.text(warning, style: warning_style) }
  if not session.unknown_symbols.is_empty() {
    count = session.unknown_symbols.size.with_noun("symbol", "symbols")
    examples = session.unknown_symbols.join(", ")
    ui.label("Published halts name {count} that the tape lacks: {examples}", style: warning_style)
  }

  if is_picked { @ranked.get(@selected) } else { none }
}

const columns = [
  ui.TableColumn { title: "Symbol", width: :at_most(24) },
  ui.TableColumn { title: "Name" },
  ui.TableColumn { title: "Limits", width: :fit, align: :right },
  ui.TableColumn { title: "Halts", width: :fit, align: :right },
  ui.TableColumn { title: "Discrepancies", width: :fit, align: :right },
]

fn Picker.show_matches(edit self, session: Session) {
  query = @query()

  // The last column needs published halts.
  shown = if session.has_published { columns.size } else { columns.size - 1 }

  @selected = ui.table_list(
    "instruments",
    columns[..shown],
    @ranked.size,
    @selected,
    takes_focus: false,
    (row, column) => {
      review = session.reviews[@ranked[row]]
      label = @labels[@ranked[row]]
      symbol_end = review.instrument.symbol.size
      match column {
        0 => show_marked(label, 0, symbol_end, query)
        1 => show_marked(label, symbol_end + 1, label.size, query)
        2 => show_count(review.limit_count, Style {})
        3 => show_count(review.halts.size, Style {})
        else => show_count(review.discrepancy_count, discrepancy_style)
      }
    },
  )
}

// Shows the bytes of `label` from `start` to `end`, and marks the letters that were typed.
fn show_marked(label: Str, start: Int, end: Int, query: fuzzy.Query) {
  marked = query.match_offsets(label)
  var runs = List<Run>(), offset = start
  for letter in unicode.graphemes(label[start..end]) {
    style = if marked.has(offset) { Style { bold: true, underline: true } } else { Style {} }
    if edit runs.last() is some(last) and last.style == style {
      last.text.add(letter)
    } else {
      runs.push(Run { text: letter, style })
    }

    offset += letter.size
  }

  ui.styled_text(runs, wraps: false)
}

fn show_count(count: Size, style: Style) {
  ui.label(if count == 0 { "" } else { count.with_commas() }, style: style, align: :right)
}
