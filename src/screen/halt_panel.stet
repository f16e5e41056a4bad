// The story of the selected halt, below an instrument's comparison or the session page's table.
import market { Nanos }
import extra/term_ui as ui
import rules/comparison { ComparisonRow, Gap }
import rules/verdicts { Verdict }
import ./facts
import ./wording { instant, instant_beside, verdict_name }

table explanation(verdict: Verdict) -> Str {
  :matches          => "The rebuilt and published halts agree to the nanosecond."
  :matches_so_far   => "The starts agree, and the tape ends before the published end."
  :within_tolerance => "The halts differ, but by no more than the tolerance."
  :start_differs    => "The halts overlap, but they start at different times."
  :end_differs      => "The starts agree, but the ends don't."
  :not_published    => "The tape shows this halt, but no published limit halt pairs with it."
  :not_rebuilt      => "The exchange published this halt, but no rebuilt halt pairs with it."
  :excused          => "Trading was already halted for another reason when the rebuilt halt began."
  :other_kind       => "This halt wasn't for a limit, so bands and quotes can't show it."
  :after_tape       => "This halt starts after the tape ends."
  :not_on_tape      => "The tape has no instrument with this symbol."
}

// `index` is the row's position in its table, which has `count` rows.
pub fn show(row: ComparisonRow, verdict: Verdict, index: Size, count: Size) {
  title = "{verdict_name(verdict)}, halt {(index + 1).with_commas()} of {count.with_commas()}"
  (published, gaps) = (row.published_or_excuse(), row.gaps())
  ui.panel(title, padding: (1, 0), () => {
    ui.label(explanation(verdict))
    if row is :excused(_, _, is_repeat) and is_repeat {
      ui.label("The published halt is listed on an earlier row.")
    }

    facts.show([
      ("Rebuilt", if row.rebuilt() is some(halt) { span(halt.start, halt.end) } else { "-" }),
      ("Published", if published is some(halt) { span(halt.start, halt.end) } else { "-" }),
      ("Start", difference(gaps?.start)),
      ("End", difference(gaps?.end)),
    ])
  })
}

fn span(start: Nanos, end: Nanos?) -> Text {
  at = end else return "{instant(start)}, with no end"
  "{instant(start)} to {instant_beside(at, start)}"
}

fn difference(gap: Gap?) -> Text {
  match gap {
    none => "-"
    some(:nanos(0)) => "the same"
    some(:nanos(nanos)) => {
      length = wording.exact_length(nanos.abs())
      "published {length} {if nanos > 0 { "later" } else { "earlier" }} than rebuilt"
    }
    some(:no_published_time) => "none was published"
    some(:no_rebuilt_time) => "the rebuilt halt is still open when the tape ends"
  }
}

expect difference(:nanos(-1)) == "published 0.000000001s earlier than rebuilt"
expect difference(:no_published_time) == "none was published"
expect difference(:no_rebuilt_time) == "the rebuilt halt is still open when the tape ends"
expect span(1, none) == "00:00:00.000000001, with no end"
expect span(1, 86_400_000_000_000) == "00:00:00.000000001 to 1970-01-02 00:00:00.000000000 UTC"
