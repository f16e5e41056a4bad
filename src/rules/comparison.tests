import market { Band, Quote, second }

const last_time = 1000

fn rebuilt_at(start: Nanos, end: Nanos?) -> RebuiltHalt { RebuiltHalt { state: 0, start, end } }

fn published_at(start: Nanos, end: Nanos?, reason: Str = "LULD") -> PublishedHalt {
  PublishedHalt { line: 0, symbol: "A", start, end, reason }
}

fn verdicts(
  rebuilt: [RebuiltHalt],
  published: [PublishedHalt],
  tolerance: Tolerance = 0,
) -> List<Verdict> {
  compare(rebuilt, published, last_time).map(row => row.verdict(last_time, tolerance))
}

test "a timeline's halts are listed with their positions" {
  var replayed = Timeline.new()
  replayed.apply(:band(Band { time: 0, line: 1, lower: 1, upper: 2 }))
  replayed.apply(:quote(Quote { time: 0, line: 2, bid: 2, ask: 3 }))
  replayed.apply(:quote(Quote { time: 400 * second, line: 3, bid: 2, ask: 3 }))
  replayed.advance(500 * second)
  expect rebuilt_halts(replayed) == [
    RebuiltHalt { state: 1, start: 15 * second, end: 400 * second },
    RebuiltHalt { state: 3, start: 415 * second, end: none },
  ]
}

test "halts match only to the nanosecond" {
  ours = [rebuilt_at(100, 200)]
  expect verdicts(ours, [published_at(100, 200)]) == [:matches]
  expect verdicts(ours, [published_at(each(99, 101), 200)]) == [:start_differs]
  expect verdicts(ours, [published_at(100, each(199, 201))]) == [:end_differs]
  expect verdicts(ours, [published_at(100, none)]) == [:end_differs]
}

test "a tolerance reaches just so far, either way, and an exact match is still one" {
  ours = [rebuilt_at(100, 200)]
  expect verdicts(ours, [published_at(100, 200)], 5) == [:matches]
  expect verdicts(ours, [published_at(each(95, 105), each(195, 200, 205))], 5)
    == [:within_tolerance]
  expect verdicts(ours, [published_at(100, each(195, 205))], 5) == [:within_tolerance]
  expect verdicts(ours, [published_at(each(94, 106), each(200, 300))], 5) == [:start_differs]
  expect verdicts(ours, [published_at(each(95, 100), each(some(194), some(206), none))], 5)
    == [:end_differs]
}

test "an open halt agrees with an end that the tolerance takes past the tape's" {
  ours = [rebuilt_at(900, none)]
  expect verdicts(ours, [published_at(900, none)], 5) == [:matches]
  expect verdicts(ours, [published_at(900, 1001)], 5) == [:matches_so_far]
  expect verdicts(ours, [published_at(900, each(996, 1000))], 5) == [:within_tolerance]
  expect verdicts(ours, [published_at(901, each(none, some(996), some(Int.max_value())))], 5)
    == [:within_tolerance]
  expect verdicts(ours, [published_at(each(900, 901), 995)], 5) == [:end_differs]
}

test "a tolerance changes no pair" {
  expect verdicts([rebuilt_at(100, 102)], [published_at(102, 104)], 5)
    == [:not_published, :not_rebuilt]
  expect verdicts([rebuilt_at(1000, none)], [published_at(1001, none)], 5)
    == [:not_published, :after_tape]
  expect verdicts([rebuilt_at(100, 200)], [published_at(101, 300), published_at(102, 200)], 5)
    == [:end_differs, :not_rebuilt]
}

test "halts that only touch don't pair, and the rows are in order" {
  expect verdicts([rebuilt_at(100, 200)], [published_at(200, 300), published_at(50, 100)])
    == [:not_rebuilt, :not_published, :not_rebuilt]
}

test "a halt for news never matches a rebuilt one, and accounts for it only if it came first" {
  ours = [rebuilt_at(100, 200)]
  expect verdicts(ours, [published_at(100, 200, "T1")]) == [:already_halted]
  expect verdicts(ours, [published_at(101, 200, "T1")]) == [:not_published, :other_kind]
}

test "of halts in force that began together, an empty end is latest, and then the earlier line wins" {
  news = published_at(50, none, "T1")
  loser =
    each(PublishedHalt { ..news, line: 2, end: Int.max_value() }, PublishedHalt { ..news, line: 4 })
  (ours, winner) = (rebuilt_at(100, 200), PublishedHalt { ..news, line: 3 })
  expect compare([ours], each([winner, loser], [loser, winner]), last_time)
    == [:only_published(loser), :during(ours, winner)]
}

test "a halt in force is listed beside the first that has no partner, and no other stands in for it" {
  rebuilt = [rebuilt_at(100, 200), rebuilt_at(300, 400), rebuilt_at(500, none)]
  (older, news) = (published_at(10, none, "MWC1"), published_at(20, none, "T1"))
  limit = published_at(100, 200)
  expect compare(rebuilt, [older, news, limit], last_time) == [
    :only_published(older),
    :both(rebuilt[0], limit),
    :during(rebuilt[1], news),
    :later_during(rebuilt[2], news),
  ]
}

test "a published limit halt that's still in force excuses nothing" {
  expect verdicts([rebuilt_at(100, 200), rebuilt_at(300, 400)], [published_at(100, none)])
    == [:end_differs, :not_published]
}

test "what happened after the tape ends isn't held against the exchange" {
  ours = [rebuilt_at(900, none)]
  expect verdicts(ours, [published_at(900, none)]) == [:matches]
  expect verdicts(ours, [published_at(900, 1001)]) == [:matches_so_far]
  expect verdicts(ours, [published_at(900, 1000)]) == [:end_differs]
  expect verdicts(ours, [published_at(1001, none)]) == [:not_published, :after_tape]
  expect verdicts([], [published_at(1000, none)]) == [:not_rebuilt]
}

test "an exact match wins over a halt that only overlaps" {
  published = [published_at(90, none), published_at(100, 150), published_at(100, 200)]
  expect verdicts([rebuilt_at(100, 200)], published) == [:not_rebuilt, :matches, :not_rebuilt]
}

test "a halt that matches so far wins over one that ended too soon, in either order" {
  (too_soon, so_far) = (published_at(900, 950), published_at(900, 1001))
  published = each([too_soon, so_far], [so_far, too_soon])
  expect verdicts([rebuilt_at(900, none)], published) == [:matches_so_far, :not_rebuilt]
}

test "one published halt accounts for only one rebuilt halt" {
  expect verdicts([rebuilt_at(100, 200), rebuilt_at(210, 300)], [published_at(190, 300)])
    == [:not_published, :start_differs]
}

test "of two halts that start as near, the same one is paired in either order" {
  (early, late) = (published_at(40, 150), published_at(160, 300))
  published = each([early, late], [late, early])
  expect verdicts([rebuilt_at(100, 200)], published) == [:not_rebuilt, :start_differs]
  expect compare([rebuilt_at(100, 200)], published, last_time)[1].published() == late
}

type Few = Int where 1 <= it <= 12

test "each halt is in exactly one row, and an exact copy matches" (
  spans: List<(Few, Few)>,
  others: List<(Few, Few, Bool)>,
) {
  var now = 0, rebuilt = List<RebuiltHalt>()
  for (gap, length) in spans {
    rebuilt.push(rebuilt_at(now + gap, now + gap + length))
    now += gap + length
  }

  published = others.map(((start, length, is_news)) => {
    published_at(start, start + length, if is_news { "T1" } else { "LULD" })
  })

  rows = compare(rebuilt, published, last_time)
  expect rows.filter_map(row => row.rebuilt()) == rebuilt
  expect rows.count(row => row.published() is not none) == published.size
  expect rows.map(row => row.start()).is_sorted()
  for row in rows {
    if row.rebuilt() is some(ours) {
      expect (row.verdict(last_time, 0) is :matches)
        == published.has(published_at(ours.start, ours.end))
    }
  }
}

// Every limit halt that starts by time 10, and ends by 11 or never.
fn small_halts() -> List<PublishedHalt> {
  var halts = List<PublishedHalt>()
  for start in 0..=10 {
    halts.push(published_at(start, none))
    for end in start + 1..=11 { halts.push(published_at(start, end)) }
  }

  halts
}

test "the order of the published halts changes no pair" {
  rebuilt = [rebuilt_at(3, 6), rebuilt_at(7, each(some(9), none))]
  halts = small_halts()
  for a in halts {
    for b in halts {
      expect compare(rebuilt, [a, b], 9).filter(row => row is :both(_, _))
        == compare(rebuilt, [b, a], 9).filter(row => row is :both(_, _))
    }
  }
}

// A plain version of the pairing, for small times. It tries every instant for an overlap.
fn shares_an_instant(ours: RebuiltHalt, theirs: PublishedHalt, tape_end: Nanos) -> Bool {
  for now in 0..=tape_end {
    if ours.start <= now < (ours.end else 99) and theirs.start <= now < (theirs.end else 99) {
      return true
    }
  }

  false
}

// Lower is better. Each of NOTES.md's preferences outweighs all those that follow it.
fn penalty(ours: RebuiltHalt, theirs: PublishedHalt) -> Int {
  gap = max(ours.start, theirs.start) - min(ours.start, theirs.start)
  gap * 1_000_000
    + Int(ours.end != theirs.end) * 100_000
    + (99 - (theirs.end else 99)) * 100
    + theirs.start
}

fn model_pairs(rebuilt: [RebuiltHalt], published: [PublishedHalt], tape_end: Nanos) -> List<Row> {
  var candidates = List<(RebuiltHalt, PublishedHalt)>()
  for ours in rebuilt {
    for theirs in published {
      if shares_an_instant(ours, theirs, tape_end) { candidates.push((ours, theirs)) }
    }
  }

  // A pair stands if no better one has either of its halts.
  candidates.sort_by(((ours, theirs)) => penalty(ours, theirs))
  var pairs = List<Row>()
  for at, (ours, theirs) in candidates {
    if candidates[..at].all(better => better.0 != ours and better.1 != theirs) {
      pairs.push(:both(ours, theirs))
    }
  }

  pairs.sorted_by(row => row.start())
}

test "the pairs agree with a plain version" {
  rebuilt = [rebuilt_at(3, 6), rebuilt_at(7, each(some(9), none))]
  halts = small_halts()
  for a in halts {
    for b in halts {
      expect compare(rebuilt, [a, b], 9).filter(row => row is :both(_, _))
        == model_pairs(rebuilt, [a, b], 9)
    }
  }
}

// A plain version of "Already halted", which narrows the halts down by each rule in turn.
fn model_halt_in_force(now: Nanos, published: [PublishedHalt]) -> PublishedHalt? {
  var left =
    published.filter(halt => halt.reason == "T1" and halt.start <= now < (halt.end else 99))
  last_start = try left.map(halt => halt.start).max()
  left.retain(halt => halt.start == last_start)
  last_end = try left.map(halt => halt.end else 99).max()
  left.first_where(halt => (halt.end else 99) == last_end)
}

fn model_rows(rebuilt: [RebuiltHalt], published: [PublishedHalt], tape_end: Nanos) -> List<Row> {
  var rows = model_pairs(rebuilt, published.filter(halt => halt.reason == "LULD"), tape_end)
  for ours in rebuilt {
    if rows.any(row => row.rebuilt() == ours) { continue }
    rows.push(match model_halt_in_force(ours.start, published) {
      some(news) if rows.any(row => row.published() == news) => :later_during(ours, news)
      some(news) => :during(ours, news)
      none => :only_rebuilt(ours)
    })
  }

  for theirs in published {
    if not rows.any(row => row.published() == theirs) { rows.push(:only_published(theirs)) }
  }

  rows.sorted_by(row => row.start())
}

test "with halts for news among them, all the rows agree with a plain version" (
  drawn: List<(Few, Few?, Bool)>,
) {
  rebuilt = [rebuilt_at(3, 5), rebuilt_at(6, 8), rebuilt_at(10, each(some(12), none))]
  var published = List<PublishedHalt>()
  for line, (start, length, is_news) in drawn {
    halt =
      published_at(start, length.map(more => start + more), if is_news { "T1" } else { "LULD" })
    published.push(PublishedHalt { ..halt, line })
  }

  expect compare(rebuilt, published, 12) == model_rows(rebuilt, published, 12)
}
