// Finds the published limit halt that's the same halt as a rebuilt one, which is its partner.
import market { Nanos, PublishedHalt }
import ./comparison { ComparisonRow }
import ./rebuilt { RebuiltHalt }
import ./verdicts { agrees }

// Two halts pair up if each is the other's nearest, so a halt that's published twice, or with no
// end, can't take the place of an exact match or account for two rebuilt halts.
internal fn partner_of(
  at: Size,
  rebuilt: [RebuiltHalt],
  published: [PublishedHalt],
  tape_end: Nanos,
) -> Int? {
  ours = rebuilt[at]
  index = try published.find_min_by(theirs => (distance(ours, theirs, tape_end), tie_break(theirs)))
  theirs = published[index]
  if not may_pair(ours, theirs, tape_end) { return none }
  if nearest_rebuilt(theirs, rebuilt, tape_end) == at { index } else { none }
}

internal fn nearest_rebuilt(
  theirs: PublishedHalt,
  rebuilt: [RebuiltHalt],
  tape_end: Nanos,
) -> Int? {
  rebuilt.find_min_by(ours => distance(ours, theirs, tape_end))
}

// A key that sorts the nearest start first, and the halts that can't pair last.
fn distance(ours: RebuiltHalt, theirs: PublishedHalt, tape_end: Nanos) -> (Bool, Int, Bool) {
  (not may_pair(ours, theirs, tape_end), (ours.start - theirs.start).abs(), ours.end != theirs.end)
}

// The file's order mustn't decide. The latest end comes first, since it may be after the tape's,
// and so agree with a halt that's still open.
fn tie_break(theirs: PublishedHalt) -> (Int, Int) {
  (if theirs.end is some(end) { -end } else { Int.min_value() }, theirs.start)
}

fn may_pair(ours: RebuiltHalt, theirs: PublishedHalt, tape_end: Nanos) -> Bool {
  overlaps = not has_ended(ours.end, theirs.start) and not has_ended(theirs.end, ours.start)
  overlaps and theirs.start <= tape_end and theirs.is_for_limit()
}

fn has_ended(end: Nanos?, now: Nanos) -> Bool { end is some(time) and time <= now }

// The terms below are for the claims on `comparison.compare`. They spell out their own
// comparisons, so that a slip in the code above can't change them too.

// Whether two halts could be the same one: both are for a limit, and they overlap.
spec fn could_be_same(ours: RebuiltHalt, theirs: PublishedHalt, tape_end: Nanos) -> Bool {
  theirs.is_for_limit()
    and theirs.start <= tape_end
    and (ours.end is not some(our_end) or theirs.start < our_end)
    and (theirs.end is not some(their_end) or ours.start < their_end)
}

// Whether the row, if it's a pair, has two halts that could be the same one.
internal spec fn pairs_only_overlapping(row: ComparisonRow, tape_end: Nanos) -> Bool {
  row is not :both(ours, theirs) or could_be_same(ours, theirs, tape_end)
}

// Whether a rebuilt halt's partner agrees with it exactly, if any published halt does.
spec fn passes_over_no_match(
  row: ComparisonRow,
  published: [PublishedHalt],
  tape_end: Nanos,
) -> Bool {
  row.rebuilt() is not some(halt) or every other in published {
    if could_be_same(halt, other, tape_end) and agrees(halt, other, tape_end) {
      row is :both(_, partner) and agrees(halt, partner, tape_end)
    }
  }
}

// Whether a rebuilt halt is paired, if it overlaps a published limit halt and has no rival for any.
// So no halt of another kind takes a partner's place, even if that partner's times are wrong.
spec fn is_paired_if_alone(
  row: ComparisonRow,
  rebuilt: [RebuiltHalt],
  published: [PublishedHalt],
  tape_end: Nanos,
) -> Bool {
  ours = row.rebuilt() else return true
  row is :both(_, _)
    or (every theirs in published { not could_be_same(ours, theirs, tape_end) })
    or any theirs in published {
      could_be_same(ours, theirs, tape_end)
        and any rival in rebuilt { rival != ours and could_be_same(rival, theirs, tape_end) }
    }
}

// Whether a row keeps the three rules for pairs.
internal spec fn has_right_partner(
  row: ComparisonRow,
  rebuilt: [RebuiltHalt],
  published: [PublishedHalt],
  tape_end: Nanos,
) -> Bool {
  pairs_only_overlapping(row, tape_end)
    and passes_over_no_match(row, published, tape_end)
    and is_paired_if_alone(row, rebuilt, published, tape_end)
}
