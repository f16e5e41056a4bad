// Sets one instrument's rebuilt halts beside those that the exchange published.
pub module

import market { Nanos, PublishedHalt, Tolerance, second }
import ./pairing { has_right_partner, nearest_rebuilt, pairs_only_overlapping, partner_of }
import ./rebuilt { RebuiltHalt, are_halts_of, starts_rise }
import ./timeline { Timeline, limit_time, shortest_halt }
import ./verdicts { nearly_agrees, verdict_of }

// `both` is a pair of limit halts. In `excused`, the rebuilt halt has no partner, and a published
// halt of another kind excuses it. That's listed just once, beside the first halt that it excuses,
// so a row that `is_repeat` only refers to it.
pub type ComparisonRow =
  | both(RebuiltHalt, PublishedHalt)
  | excused(RebuiltHalt, PublishedHalt, is_repeat: Bool)
  | only_rebuilt(RebuiltHalt)
  | only_published(PublishedHalt)

pub fn ComparisonRow.rebuilt(self) -> RebuiltHalt? {
  match self {
    :both(halt, _) | :excused(halt, _, _) | :only_rebuilt(halt) => halt
    :only_published(_) => none
  }
}

// The published halt that this row lists.
pub fn ComparisonRow.published(self) -> PublishedHalt? {
  match self {
    :both(_, halt) | :excused(_, halt, false) | :only_published(halt) => halt
    :excused(_, _, true) | :only_rebuilt(_) => none
  }
}

// The same, or else the one that it refers to.
pub fn ComparisonRow.published_or_excuse(self) -> PublishedHalt? {
  if self is :excused(_, halt, _) { halt } else { @published() }
}

pub fn ComparisonRow.start(self) -> Nanos {
  claim result == (@rebuilt()?.start else @published()?.start)

  match self {
    :both(halt, _) | :excused(halt, _, _) | :only_rebuilt(halt) => halt.start
    :only_published(halt) => halt.start
  }
}

// A published time less the rebuilt one, or else which of them is missing.
pub type Gap = nanos(Int) | no_published_time | no_rebuilt_time

pub data Gaps { start: Gap, end: Gap }

// Only a pair is the same halt, so no other row has gaps.
pub fn ComparisonRow.gaps(self) -> Gaps? {
  :both(ours, theirs) = self else return none
  Gaps { start: gap_between(ours.start, theirs.start), end: gap_between(ours.end, theirs.end) }
}

fn gap_between(rebuilt: Nanos?, published: Nanos?) -> Gap {
  ours = rebuilt else return :no_rebuilt_time
  theirs = published else return :no_published_time
  :nanos(theirs - ours)
}

// Whether each halt is in exactly one row. One that was published twice is in two.
pub spec fn has_each_once(
  rows: [ComparisonRow],
  rebuilt: [RebuiltHalt],
  published: [PublishedHalt],
) -> Bool {
  accounts_for(rows, [], rebuilt, published)
}

// The same, but for the published halts that are still waiting for their rows.
spec fn accounts_for(
  rows: [ComparisonRow],
  waiting: [PublishedHalt?],
  rebuilt: [RebuiltHalt],
  published: [PublishedHalt],
) -> Bool {
  (every halt: RebuiltHalt {
    rows.count(row => row.rebuilt() == halt) == rebuilt.count(each => each == halt)
  })
    and (every halt: PublishedHalt {
      rows.count(row => row.published() == halt) + waiting.count(each => each == halt)
        == published.count(each => each == halt)
    })
}

// Whether a published halt of another kind has trading stopped at this time.
spec fn stops_trading(halt: PublishedHalt, now: Nanos) -> Bool {
  not halt.is_for_limit() and halt.start <= now and (halt.end is not some(end) or now < end)
}

// Whether a published halt can stand for a limit halt that was due at this time, and wasn't
// declared.
spec fn may_excuse(halt: PublishedHalt, due: Nanos, tape_end: Nanos) -> Bool {
  stops_trading(halt, due) and due - halt.start > 1_000_000_000 and match halt.end {
    some(end) => end - due >= 300_000_000_000 or end >= tape_end
    none => due - halt.start <= 15_000_000_000
  }
}

// Whether `a` began later than `b`, or else ends later, or else is on the same or an earlier line.
spec fn is_preferred(a: PublishedHalt, b: PublishedHalt) -> Bool {
  if a.start != b.start { return a.start > b.start }
  if a.end == b.end { return a.line <= b.line }
  a.end is not some(a_end) or (b.end is some(b_end) and a_end > b_end)
}

// Whether a rebuilt halt with no partner has the right halt of another kind, or none can excuse it.
pub spec fn has_right_excuse(
  row: ComparisonRow,
  published: [PublishedHalt],
  tape_end: Nanos,
) -> Bool {
  match row {
    :excused(ours, theirs, _) => published.has(theirs)
      and may_excuse(theirs, ours.start, tape_end)
      and every other in published {
        if may_excuse(other, ours.start, tape_end) { is_preferred(theirs, other) }
      }
    :only_rebuilt(ours) => every other in published { not may_excuse(other, ours.start, tape_end) }
    :both(_, _) | :only_published(_) => true
  }
}

// Only a partner, or a halt of another kind that had already begun and not yet ended, clears a
// halt.
pub proof fn unexplained_halt_is_flagged(
  row: ComparisonRow,
  published: [PublishedHalt],
  tape_end: Nanos,
  tolerance: Tolerance,
) {
  require pairs_only_overlapping(row, tape_end) and has_right_excuse(row, published, tape_end)

  claim if row.rebuilt() is some(ours)
      and not verdict_of(row, tape_end, tolerance).is_discrepancy() {
    (row is :both(_, partner) and partner.is_for_limit()) or any other in published {
      not other.is_for_limit()
        and other.start <= ours.start
        and (other.end is not some(end) or end > ours.start)
    }
  }
}

// No choice of reasons hides wrong times. Unless some halt began more than a second before a
// rebuilt one, only a halt with the same times, to within the tolerance, clears it.
pub proof fn no_halt_excuses_itself(
  row: ComparisonRow,
  published: [PublishedHalt],
  tape_end: Nanos,
  tolerance: Tolerance,
) {
  require has_right_excuse(row, published, tape_end)

  claim if row.rebuilt() is some(ours)
      and not verdict_of(row, tape_end, tolerance).is_discrepancy() {
    (row.published() is some(theirs) and nearly_agrees(ours, theirs, tape_end, tolerance))
      or any other in published { other.start + 1_000_000_000 < ours.start }
  }
}

// A halt with no end never excuses one that came after the tape showed trading to have resumed.
// From its start to the rebuilt one, the timeline has nothing but a single limit state.
pub proof fn open_halt_spans_no_trading(
  row: ComparisonRow,
  timeline: Timeline,
  rebuilt: [RebuiltHalt],
  published: [PublishedHalt],
  tape_end: Nanos,
) {
  require are_halts_of(rebuilt, timeline) and has_right_excuse(row, published, tape_end)
  require row.rebuilt() is some(halt) and rebuilt.has(halt)

  claim if row is :excused(ours, theirs, _) and theirs.end is none {
    timeline.states.get(ours.state - 1) is some(state)
      and state.phase is :limit(_)
      and state.start <= theirs.start
  }
}

// Returns a row for each halt, or pair of halts, in order of start.
pub fn compare(
  rebuilt: [RebuiltHalt],
  published: [PublishedHalt],
  tape_end: Nanos,
) -> List<ComparisonRow> {
  claim has_each_once(result, rebuilt, published)
  claim every row in result { has_right_excuse(row, published, tape_end) }
  claim if starts_rise(rebuilt) {
    every row in result { has_right_partner(row, rebuilt, published, tape_end) }
  }

  claim every i in 1..result.size { result[i - 1].start() <= result[i].start() }

  // No halt is left out, and none is made up.
  claim every halt in rebuilt {
    any row in result { row.rebuilt() == halt }
  }

  claim every halt in published {
    any row in result { row.published() == halt }
  }

  claim every row in result {
    (row.rebuilt() is not some(ours) or rebuilt.has(ours))
      and (row.published() is not some(theirs) or published.has(theirs))
  }

  var rows = List<ComparisonRow>(), listed = Set<Int>()

  // The published halts, with none in place of each that has its row.
  spec var waiting = published.map(halt => some(halt))
  for at, ours in rebuilt {
    invariant every row in rows { has_right_excuse(row, published, tape_end) }
    invariant if starts_rise(rebuilt) {
      every row in rows { has_right_partner(row, rebuilt, published, tape_end) }
    }

    invariant accounts_for(rows, waiting, rebuilt[..at], published)
    invariant waiting.size == published.size
    invariant every index in 0..published.size {
      if listed.has(index) {
        waiting[index] is none
          and (not published[index].is_for_limit()
            or (nearest_rebuilt(published[index], rebuilt, tape_end) is some(earlier)
              and earlier < at))
      } else {
        waiting[index] == published[index]
      }
    }

    if partner_of(at, rebuilt, published, tape_end) is some(index) {
      rows.push(:both(ours, published[index]))
      listed.add(index)
      spec waiting = waiting.with_item_at(index, none)
    } else if excuse_for(ours.start, published, tape_end) is some(index) {
      rows.push(:excused(ours, published[index], is_repeat: listed.has(index)))
      listed.add(index)
      spec waiting = waiting.with_item_at(index, none)
    } else {
      rows.push(:only_rebuilt(ours))
    }
  }

  for index, theirs in published {
    invariant every row in rows { has_right_excuse(row, published, tape_end) }
    invariant if starts_rise(rebuilt) {
      every row in rows { has_right_partner(row, rebuilt, published, tape_end) }
    }

    invariant accounts_for(rows, waiting, rebuilt, published)
    invariant waiting.size == published.size
    invariant every other in 0..published.size {
      if other < index or listed.has(other) {
        waiting[other] is none
      } else {
        waiting[other] == published[other]
      }
    }

    if not listed.has(index) {
      rows.push(:only_published(theirs))
      spec waiting = waiting.with_item_at(index, none)
    }
  }

  rows.sort_by(row => row.start())
  rows
}

// Whether this is the position of the preferred halt of those that may excuse, or none if none may.
spec fn is_choice_among(chosen: Int?, halts: [PublishedHalt], due: Nanos, tape_end: Nanos) -> Bool {
  index = chosen else return every halt in halts { not may_excuse(halt, due, tape_end) }
  0 <= index < halts.size and may_excuse(halts[index], due, tape_end) and every halt in halts {
    if may_excuse(halt, due, tape_end) { is_preferred(halts[index], halt) }
  }
}

// Returns the position of the halt that excuses a rebuilt one with this start, if there is one.
fn excuse_for(due: Nanos, published: [PublishedHalt], tape_end: Nanos) -> Int? {
  claim is_choice_among(result, published, due, tape_end)

  var chosen: Int? = none
  for index, halt in published {
    invariant is_choice_among(chosen, published[..index], due, tape_end)

    if not has_times_to_excuse(halt, due, tape_end) { continue }
    if chosen is some(best) and precedence(halt) <= precedence(published[best]) { continue }
    if not halt.is_for_limit() { chosen = index }
  }

  chosen
}

fn has_times_to_excuse(halt: PublishedHalt, due: Nanos, tape_end: Nanos) -> Bool {
  // One that began any later may be the limit halt itself, under another name.
  if halt.start >= due - second { return false }

  // With no end to go by, only one that began in the limit state is known to be still going on.
  end = halt.end else return halt.start >= due - limit_time

  // A rebuilt halt ignores the quotes of its first five minutes, so it would hide any trading then.
  end > due and (end - due >= shortest_halt or end >= tape_end)
}

// The greatest is the halt that began last, then the one that ends last, then the earlier line.
fn precedence(halt: PublishedHalt) -> (Int, Bool, Int, Int) {
  (halt.start, halt.end is none, halt.end else 0, -halt.line)
}
