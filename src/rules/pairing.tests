import ./comparison { compare, last_time, no_end, published_at, rebuilt_at, verdicts_of }

test "halts that only touch don't pair, and the rows are in order" {
  expect verdicts_of([rebuilt_at(100, 200)], [published_at(200, 300), published_at(50, 100)])
    == [:not_rebuilt, :not_published, :not_rebuilt]
}

test "an exact match wins over a halt that only overlaps" {
  published = [published_at(90, none), published_at(100, 150), published_at(100, 200)]
  expect verdicts_of([rebuilt_at(100, 200)], published) == [:not_rebuilt, :matches, :not_rebuilt]
}

test "a halt that matches so far wins over one that ended too soon, in either order" {
  (too_soon, so_far) = (published_at(900, 950), published_at(900, 1001))
  published = each([too_soon, so_far], [so_far, too_soon])
  expect verdicts_of([rebuilt_at(900, none)], published) == [:matches_so_far, :not_rebuilt]
}

test "one published halt accounts for only one rebuilt halt" {
  expect verdicts_of([rebuilt_at(100, 200), rebuilt_at(210, 300)], [published_at(190, 300)])
    == [:not_published, :start_differs]
}

test "of two halts that start as near, the same one is paired in either order" {
  (early, late) = (published_at(40, 150), published_at(160, 300))
  published = each([early, late], [late, early])
  expect verdicts_of([rebuilt_at(100, 200)], published) == [:not_rebuilt, :start_differs]
  expect compare([rebuilt_at(100, 200)], published, last_time)[1].published() == late
}

test "a tolerance changes no pair" {
  expect verdicts_of([rebuilt_at(100, 102)], [published_at(102, 104)], 5)
    == [:not_published, :not_rebuilt]
  expect verdicts_of([rebuilt_at(1000, none)], [published_at(1001, none)], 5)
    == [:not_published, :after_tape]
  expect verdicts_of([rebuilt_at(100, 200)], [published_at(101, 300), published_at(102, 200)], 5)
    == [:end_differs, :not_rebuilt]
}

// Every limit halt that starts by time 10, and ends by 11 or never.
fn small_halts() -> List<PublishedHalt> {
  var halts = List<PublishedHalt>()
  for start in 0..=10 {
    halts.push(published_at(start, none))
    for end in start + 1..=11 { halts.push(published_at(start, end)) }
  }

  halts
}

test "the order of the published halts changes no pair" {
  rebuilt = [rebuilt_at(3, 6), rebuilt_at(7, each(some(9), none))]
  halts = small_halts()
  for a in halts {
    for b in halts {
      expect compare(rebuilt, [a, b], 9).filter(row => row is :both(_, _))
        == compare(rebuilt, [b, a], 9).filter(row => row is :both(_, _))
    }
  }
}

// A plain version of the pairing. It tries each of the tape's `instants` for an overlap, so they
// have to include every start that's on the tape.
fn shares_an_instant(ours: RebuiltHalt, theirs: PublishedHalt, instants: [Nanos]) -> Bool {
  instants.any(now => {
    ours.start <= now < (ours.end else no_end) and theirs.start <= now < (theirs.end else no_end)
  })
}

// Lower is better. Each of NOTES.md's preferences outweighs all those that follow it.
fn penalty(ours: RebuiltHalt, theirs: PublishedHalt) -> (Int, Bool, Int, Int) {
  gap = max(ours.start, theirs.start) - min(ours.start, theirs.start)
  (gap, ours.end != theirs.end, no_end - (theirs.end else no_end), theirs.start)
}

pub fn model_pairs(
  rebuilt: [RebuiltHalt],
  published: [PublishedHalt],
  instants: [Nanos],
) -> List<ComparisonRow> {
  var candidates = List<(RebuiltHalt, PublishedHalt)>()
  for ours in rebuilt {
    for theirs in published {
      if shares_an_instant(ours, theirs, instants) { candidates.push((ours, theirs)) }
    }
  }

  // A pair stands if no better one has either of its halts.
  candidates.sort_by(((ours, theirs)) => penalty(ours, theirs))
  var pairs = List<ComparisonRow>()
  for at, (ours, theirs) in candidates {
    if candidates[..at].all(better => better.0 != ours and better.1 != theirs) {
      pairs.push(:both(ours, theirs))
    }
  }

  pairs.sorted_by(row => row.start())
}

test "the pairs agree with a plain version" {
  rebuilt = [rebuilt_at(3, 6), rebuilt_at(7, each(some(9), none))]
  halts = small_halts()
  for a in halts {
    for b in halts {
      expect compare(rebuilt, [a, b], 9).filter(row => row is :both(_, _))
        == model_pairs(rebuilt, [a, b], [0, 1, 2, 3, 4, 5, 6, 7, 8, 9])
    }
  }
}
