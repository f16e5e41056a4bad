// Says of each row of a comparison whether its halts agree, and how they differ if they don't.
pub module

import market { Nanos, PublishedHalt, Tolerance }
import ./comparison { ComparisonRow }
import ./rebuilt { RebuiltHalt }

// What a row counts as.
pub type Standing = agreed | discrepancy | unchecked

// Only the session's rows can be `not_on_tape`, since a comparison is for one of the tape's
// instruments. `excused` is shown as "Already halted".
pub table Verdict  | standing: Standing {
  matches          | :agreed
  matches_so_far   | :agreed
  within_tolerance | :agreed
  start_differs    | :discrepancy
  end_differs      | :discrepancy
  not_published    | :discrepancy
  not_rebuilt      | :discrepancy
  excused          | :unchecked
  other_kind       | :unchecked
  after_tape       | :unchecked
  not_on_tape      | :unchecked
}

pub fn Verdict.is_discrepancy(self) -> Bool { @standing is :discrepancy }

// Whether the published times agree with all that the tape shows of a halt.
internal spec fn agrees(ours: RebuiltHalt, theirs: PublishedHalt, tape_end: Nanos) -> Bool {
  theirs.start == ours.start
    and (theirs.end == ours.end
      or (ours.end is none and theirs.end is some(end) and end > tape_end))
}

// The same, if each published time may be off by as much as the tolerance.
internal spec fn nearly_agrees(
  ours: RebuiltHalt,
  theirs: PublishedHalt,
  tape_end: Nanos,
  tolerance: Tolerance,
) -> Bool {
  is_near(ours.start, theirs.start, tolerance) and match (ours.end, theirs.end) {
    (some(our_end), some(their_end)) => is_near(our_end, their_end, tolerance)
    (some(_), none) => false
    (none, some(their_end)) => their_end + tolerance > tape_end
    (none, none) => true
  }
}

spec fn is_near(a: Int, b: Int, tolerance: Int) -> Bool { a - tolerance <= b <= a + tolerance }

pub fn verdict_of(row: ComparisonRow, tape_end: Nanos, tolerance: Tolerance) -> Verdict {
  claim (result is :matches)
    == (row is :both(ours, theirs) and ours.start == theirs.start and ours.end == theirs.end)

  claim (result is :matches | :matches_so_far)
    == (row is :both(ours, theirs) and agrees(ours, theirs, tape_end))

  claim (result is :start_differs)
    == (row is :both(ours, theirs) and not is_near(ours.start, theirs.start, tolerance))

  claim (result is :excused) == (row is :excused(_, _, _))

  // Any other rebuilt halt is flagged unless the exchange agrees with all that the tape shows of
  // it, to within the tolerance.
  claim if row.rebuilt() is some(ours) and result is not :excused {
    result.is_discrepancy()
      == not (row.published() is some(theirs) and nearly_agrees(ours, theirs, tape_end, tolerance))
  }

  // Only a pair is agreed, and a rebuilt halt is left unchecked just if it's excused.
  claim if result.standing is :agreed { row is :both(_, _) }
  claim if row.rebuilt() is not none { (result.standing is :unchecked) == (result is :excused) }

  // A published halt with no partner is flagged just if the tape should have shown it.
  claim if row is :only_published(theirs) {
    result.is_discrepancy() == (theirs.is_for_limit() and theirs.start <= tape_end)
  }

  match row {
    :both(ours, theirs) if (ours.start - theirs.start).abs() > tolerance => :start_differs
    :both(ours, theirs) if not ends_agree(ours.end, theirs.end, tape_end, tolerance) => :end_differs
    :both(ours, theirs)
      if ours.start != theirs.start or not ends_agree(ours.end, theirs.end, tape_end, 0) =>
        :within_tolerance
    :both(ours, theirs) => if ours.end == theirs.end { :matches } else { :matches_so_far }
    :excused(_, _, _) => :excused
    :only_rebuilt(_) => :not_published
    :only_published(theirs) if not theirs.is_for_limit() => :other_kind
    :only_published(theirs) if theirs.start > tape_end => :after_tape
    :only_published(_) => :not_rebuilt
  }
}

fn ends_agree(ours: Nanos?, theirs: Nanos?, tape_end: Nanos, tolerance: Tolerance) -> Bool {
  their_end = theirs else return ours is none
  our_end = ours else return their_end > tape_end - tolerance
  (our_end - their_end).abs() <= tolerance
}

pub proof fn more_tolerance_adds_no_discrepancy(
  row: ComparisonRow,
  tape_end: Nanos,
  less: Tolerance,
  more: Tolerance,
) {
  require less <= more

  claim if verdict_of(row, tape_end, more).is_discrepancy() {
    verdict_of(row, tape_end, less).is_discrepancy()
  }
}

// A discrepancy that a tolerance takes away was a pair's, and neither of its times was further out.
pub proof fn tolerance_clears_only_small_differences(
  row: ComparisonRow,
  tape_end: Nanos,
  tolerance: Tolerance,
) {
  require verdict_of(row, tape_end, 0).is_discrepancy()
  require not verdict_of(row, tape_end, tolerance).is_discrepancy()

  claim row is :both(ours, theirs)
    and (theirs.start - ours.start).abs() <= tolerance
    and if ours.end is some(our_end) {
      theirs.end is some(their_end) and (their_end - our_end).abs() <= tolerance
    } else {
      // The tape shows that the halt went on at least this much longer.
      theirs.end is not some(their_end) or tape_end - their_end < tolerance
    }
}
