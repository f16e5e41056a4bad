// Sets one instrument's rebuilt halts beside those that the exchange published.
pub module

import market { Nanos, PublishedHalt }
import ./excuses { excuse_for, has_right_excuse }
import ./pairing { has_right_partner, nearest_rebuilt, partner_of }
import ./rebuilt { RebuiltHalt, starts_rise }

// `both` is a pair of limit halts. In `excused`, the rebuilt halt has no partner, and a published
// halt of another kind excuses it. That's listed just once, beside the first halt that it excuses,
// so a row that `is_repeat` only refers to it.
pub type ComparisonRow =
  | both(RebuiltHalt, PublishedHalt)
  | excused(RebuiltHalt, PublishedHalt, is_repeat: Bool)
  | only_rebuilt(RebuiltHalt)
  | only_published(PublishedHalt)

pub fn ComparisonRow.rebuilt(self) -> RebuiltHalt? {
  match self {
    :both(halt, _) | :excused(halt, _, _) | :only_rebuilt(halt) => halt
    :only_published(_) => none
  }
}

// The published halt that this row lists.
pub fn ComparisonRow.published(self) -> PublishedHalt? {
  match self {
    :both(_, halt) | :excused(_, halt, false) | :only_published(halt) => halt
    :excused(_, _, true) | :only_rebuilt(_) => none
  }
}

// The same, or else the one that it refers to.
pub fn ComparisonRow.published_or_excuse(self) -> PublishedHalt? {
  if self is :excused(_, halt, _) { halt } else { @published() }
}

pub fn ComparisonRow.start(self) -> Nanos {
  claim result == (@rebuilt()?.start else @published()?.start)

  match self {
    :both(halt, _) | :excused(halt, _, _) | :only_rebuilt(halt) => halt.start
    :only_published(halt) => halt.start
  }
}

// A published time less the rebuilt one, or else which of them is missing.
pub type Gap = nanos(Int) | no_published_time | no_rebuilt_time

pub data Gaps { start: Gap, end: Gap }

// Only a pair is the same halt, so no other row has gaps.
pub fn ComparisonRow.gaps(self) -> Gaps? {
  :both(ours, theirs) = self else return none
  Gaps { start: gap_between(ours.start, theirs.start), end: gap_between(ours.end, theirs.end) }
}

fn gap_between(rebuilt: Nanos?, published: Nanos?) -> Gap {
  ours = rebuilt else return :no_rebuilt_time
  theirs = published else return :no_published_time
  :nanos(theirs - ours)
}

// Whether each halt is in exactly one row. One that was published twice is in two.
pub spec fn has_each_once(
  rows: [ComparisonRow],
  rebuilt: [RebuiltHalt],
  published: [PublishedHalt],
) -> Bool {
  accounts_for(rows, [], rebuilt, published)
}

// The same, but for the published halts that are still waiting for their rows.
spec fn accounts_for(
  rows: [ComparisonRow],
  waiting: [PublishedHalt?],
  rebuilt: [RebuiltHalt],
  published: [PublishedHalt],
) -> Bool {
  (every halt: RebuiltHalt {
    rows.count(row => row.rebuilt() == halt) == rebuilt.count(each => each == halt)
  })
    and (every halt: PublishedHalt {
      rows.count(row => row.published() == halt) + waiting.count(each => each == halt)
        == published.count(each => each == halt)
    })
}

// Returns a row for each halt, or pair of halts, in order of start.
pub fn compare(
  rebuilt: [RebuiltHalt],
  published: [PublishedHalt],
  tape_end: Nanos,
) -> List<ComparisonRow> {
  // No halt is left out, and none is made up.
  claim has_each_once(result, rebuilt, published)
  claim every row in result { has_right_excuse(row, published, tape_end) }
  claim if starts_rise(rebuilt) {
    every row in result { has_right_partner(row, rebuilt, published, tape_end) }
  }

  claim every i in 1..result.size { result[i - 1].start() <= result[i].start() }

  var rows = List<ComparisonRow>(), listed = Set<Int>()

  // The published halts, with none in place of each that has its row.
  spec var waiting = published.map(halt => some(halt))
  for at, ours in rebuilt {
    invariant every row in rows { has_right_excuse(row, published, tape_end) }
    invariant if starts_rise(rebuilt) {
      every row in rows { has_right_partner(row, rebuilt, published, tape_end) }
    }

    invariant accounts_for(rows, waiting, rebuilt[..at], published)
    invariant waiting.size == published.size
    invariant every index in 0..published.size {
      if listed.has(index) {
        waiting[index] is none
          and (not published[index].is_for_limit()
            or (nearest_rebuilt(published[index], rebuilt, tape_end) is some(earlier)
              and earlier < at))
      } else {
        waiting[index] == published[index]
      }
    }

    if partner_of(at, rebuilt, published, tape_end) is some(index) {
      rows.push(:both(ours, published[index]))
      listed.add(index)
      spec waiting = waiting.with_item_at(index, none)
    } else if excuse_for(ours.start, published, tape_end) is some(index) {
      rows.push(:excused(ours, published[index], is_repeat: listed.has(index)))
      listed.add(index)
      spec waiting = waiting.with_item_at(index, none)
    } else {
      rows.push(:only_rebuilt(ours))
    }
  }

  for index, theirs in published {
    invariant every row in rows { has_right_excuse(row, published, tape_end) }
    invariant if starts_rise(rebuilt) {
      every row in rows { has_right_partner(row, rebuilt, published, tape_end) }
    }

    invariant accounts_for(rows, waiting, rebuilt, published)
    invariant waiting.size == published.size
    invariant every other in 0..published.size {
      if other < index or listed.has(other) {
        waiting[other] is none
      } else {
        waiting[other] == published[other]
      }
    }

    if not listed.has(index) {
      rows.push(:only_published(theirs))
      spec waiting = waiting.with_item_at(index, none)
    }
  }

  rows.sort_by(row => row.start())
  rows
}
