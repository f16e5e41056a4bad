// Finds the published halt of another kind that excuses a rebuilt halt with no partner. The
// exchange declares no limit halt while trading is already halted.
import market { Nanos, PublishedHalt, Tolerance, second }
import ./comparison { ComparisonRow }
import ./pairing { pairs_only_overlapping }
import ./rebuilt { RebuiltHalt, are_halts_of }
import ./timeline { Timeline, limit_time, shortest_halt }
import ./verdicts { nearly_agrees, verdict_of }

// Returns the position of the halt that excuses a rebuilt one with this start, if there is one.
internal fn excuse_for(due: Nanos, published: [PublishedHalt], tape_end: Nanos) -> Int? {
  claim is_choice_among(result, published, due, tape_end)

  var chosen: Int? = none
  for index, halt in published {
    invariant is_choice_among(chosen, published[..index], due, tape_end)

    if not has_times_to_excuse(halt, due, tape_end) { continue }
    if chosen is some(best) and precedence(halt) <= precedence(published[best]) { continue }
    if not halt.is_for_limit() { chosen = index }
  }

  chosen
}

fn has_times_to_excuse(halt: PublishedHalt, due: Nanos, tape_end: Nanos) -> Bool {
  // One that began any later may be the limit halt itself, under another name.
  if halt.start >= due - second { return false }

  // With no end to go by, only one that began in the limit state is known to be still going on.
  end = halt.end else return halt.start >= due - limit_time

  // A rebuilt halt ignores the quotes of its first five minutes, so it would hide any trading then.
  end > due and (end - due >= shortest_halt or end >= tape_end)
}

// The greatest is the halt that began last, then the one that ends last, then the earlier line.
fn precedence(halt: PublishedHalt) -> (Int, Bool, Int, Int) {
  (halt.start, halt.end is none, halt.end else 0, -halt.line)
}

// The terms below are for the claims. They spell out their own numbers and comparisons, so that a
// slip in the code above can't change them too.

// Whether a published halt of another kind has trading stopped at this time.
spec fn stops_trading(halt: PublishedHalt, now: Nanos) -> Bool {
  not halt.is_for_limit() and halt.start <= now and (halt.end is not some(end) or now < end)
}

// Whether a published halt can stand for a limit halt that was due at this time, and wasn't
// declared.
spec fn may_excuse(halt: PublishedHalt, due: Nanos, tape_end: Nanos) -> Bool {
  stops_trading(halt, due) and due - halt.start > 1_000_000_000 and match halt.end {
    some(end) => end - due >= 300_000_000_000 or end >= tape_end
    none => due - halt.start <= 15_000_000_000
  }
}

// Whether `a` began later than `b`, or else ends later, or else is on the same or an earlier line.
spec fn is_preferred(a: PublishedHalt, b: PublishedHalt) -> Bool {
  if a.start != b.start { return a.start > b.start }
  if a.end == b.end { return a.line <= b.line }
  a.end is not some(a_end) or (b.end is some(b_end) and a_end > b_end)
}

// Whether this is the position of the preferred halt of those that may excuse, or none if none may.
spec fn is_choice_among(chosen: Int?, halts: [PublishedHalt], due: Nanos, tape_end: Nanos) -> Bool {
  index = chosen else return every halt in halts { not may_excuse(halt, due, tape_end) }
  0 <= index < halts.size and may_excuse(halts[index], due, tape_end) and every halt in halts {
    if may_excuse(halt, due, tape_end) { is_preferred(halts[index], halt) }
  }
}

// Whether a rebuilt halt with no partner has the right halt of another kind, or none can excuse it.
internal spec fn has_right_excuse(
  row: ComparisonRow,
  published: [PublishedHalt],
  tape_end: Nanos,
) -> Bool {
  match row {
    :excused(ours, theirs, _) => published.has(theirs)
      and may_excuse(theirs, ours.start, tape_end)
      and every other in published {
        if may_excuse(other, ours.start, tape_end) { is_preferred(theirs, other) }
      }
    :only_rebuilt(ours) => every other in published { not may_excuse(other, ours.start, tape_end) }
    :both(_, _) | :only_published(_) => true
  }
}

// The claims below are about the harm that an excuse must never do.

// A rebuilt halt is a discrepancy unless it has a partner, or some halt may excuse it. This is what
// ties the rule above to the verdict, since `compare` claims nothing of verdicts, and `verdict_of`
// sees only one row.
pub proof fn unexplained_halt_is_flagged(
  row: ComparisonRow,
  published: [PublishedHalt],
  tape_end: Nanos,
  tolerance: Tolerance,
) {
  require pairs_only_overlapping(row, tape_end) and has_right_excuse(row, published, tape_end)

  claim if row.rebuilt() is some(ours)
      and not verdict_of(row, tape_end, tolerance).is_discrepancy() {
    (row is :both(_, partner) and partner.is_for_limit())
      or any other in published { may_excuse(other, ours.start, tape_end) }
  }
}

// No choice of reasons hides wrong times. Unless some halt began more than a second before a
// rebuilt one, only a halt with the same times, to within the tolerance, clears it.
pub proof fn no_halt_excuses_itself(
  row: ComparisonRow,
  published: [PublishedHalt],
  tape_end: Nanos,
  tolerance: Tolerance,
) {
  require has_right_excuse(row, published, tape_end)

  claim if row.rebuilt() is some(ours)
      and not verdict_of(row, tape_end, tolerance).is_discrepancy() {
    (row.published() is some(theirs) and nearly_agrees(ours, theirs, tape_end, tolerance))
      or any other in published { other.start + 1_000_000_000 < ours.start }
  }
}

// A halt with no end never excuses one that came after the tape showed trading to have resumed.
// From its start to the rebuilt one, the timeline has nothing but a single limit state.
pub proof fn open_halt_spans_no_trading(
  row: ComparisonRow,
  timeline: Timeline,
  rebuilt: [RebuiltHalt],
  published: [PublishedHalt],
  tape_end: Nanos,
) {
  require are_halts_of(rebuilt, timeline) and has_right_excuse(row, published, tape_end)
  require row.rebuilt() is some(halt) and rebuilt.has(halt)

  claim if row is :excused(ours, theirs, _) and theirs.end is none {
    timeline.states.get(ours.state - 1) is some(state)
      and state.phase is :limit(_)
      and state.start <= theirs.start
  }
}
