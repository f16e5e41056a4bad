// The table of an instrument's states, and the story of the one that's selected.
import market { Nanos }
import extra/term_ui as ui
import rules/timeline { Timeline }
import ./facts
import ./stepping { step }
import ./wording { clock, clock_width, instant, instant_beside, phase_name, phase_style, price }

const columns = [
  ui.TableColumn { title: "State", width: :fixed(10) },
  ui.TableColumn { title: "Start", width: :fixed(clock_width) },
  ui.TableColumn { title: "End", width: :fixed(clock_width) },
  ui.TableColumn { title: "Lasted", width: :fixed(8), align: :right },
  ui.TableColumn { title: "Cause: bid / ask" },
]

pub fn show(timeline: Timeline, edit selected: Size) {
  count = timeline.states.size
  if count == 0 {
    ui.label("The tape has no quotes for this instrument.")
    return ui.spacer()
  }

  selected = ui.table_list("states", columns, count, selected, (row, column) => {
    show_cell(timeline, row, column)
  })

  step(edit selected, count)
  show_detail(timeline, selected)
}

fn show_cell(timeline: Timeline, row: Size, column: Size) {
  state = timeline.states[row]
  end = timeline.end_of(row)
  text: Text = match column {
    0 => phase_name(state.phase)
    1 => clock(state.start)
    2 => if end is some(at) { clock(at) } else { "open at tape's end" }
    3 => wording.short_length(length_of(timeline, row)) + if end is none { "+" } else { "" }
    else => "{price(state.cause.quote.bid)} / {price(state.cause.quote.ask)}"
  }

  ui.label(text, style: phase_style(state.phase), align: columns[column].align)
}

// The last state is measured to the end of the tape.
fn length_of(timeline: Timeline, index: Size) -> Nanos {
  (timeline.end_of(index) else timeline.now) - timeline.states[index].start
}

fn show_detail(timeline: Timeline, index: Size) {
  state = timeline.states[index]
  quote = state.cause.quote
  title = "{phase_name(state.phase)}, state {(index + 1).with_commas()} of {timeline.states.size.with_commas()}"
  length = wording.exact_length(length_of(timeline, index))
  end: Text = if timeline.end_of(index) is some(at) {
    instant(at)
  } else {
    "still open when the tape ends"
  }

  quoted = instant_beside(quote.time, state.start)
  limits: Text = if state.cause.band is some(band) {
    "{instant_beside(band.time, state.start)}  {price(band.lower)} to {price(band.upper)}  (line {band.line})"
  } else {
    "none yet"
  }

  ui.panel(title, padding: (1, 0), () => {
    ui.label(explanation(timeline, index))
    facts.show([
      ("Start", "{instant(state.start)} ({state.start} ns)"),
      ("End", "{end}, after {length}"),
      ("Quote", "{quoted}  bid {price(quote.bid)}, ask {price(quote.ask)}  (line {quote.line})"),
      ("Band", limits),
    ])
  })
}

fn explanation(timeline: Timeline, index: Size) -> Text {
  state = timeline.states[index]
  record = if state.cause.line() == state.cause.quote.line { "quote" } else { "band" }
  outcome = match state.phase {
    :halted => return "The limit state that this {record} began was unresolved for 15 seconds."
    :limit(:up) => "the bid at or above the upper band"
    :limit(:down) => "the ask at or below the lower band"
    :normal => "neither side at its limit"
  }

  event: Text = if index == 0 {
    "The first quote came with"
  } else if timeline.states[index - 1].phase is :halted {
    "Trading reopened with"
  } else {
    "A new {record} left"
  }

  "{event} {outcome}."
}
