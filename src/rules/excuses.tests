import market { minute }
import ./comparison { close, compare, no_end, published_at, rebuilt_in_minutes }

test "a halt for news never matches a rebuilt one, and accounts for it only if it came first" {
  ours = rebuilt_in_minutes(100, 200)
  early = published_at(ours.start - second - 1, ours.end, "T1")
  expect compare([ours], [early], close) == [:excused(ours, early, is_repeat: false)]

  late = published_at(ours.start + each(0, 1), ours.end, "T1")
  expect compare([ours], [late], close) == [:only_rebuilt(ours), :only_published(late)]
}

test "of halts in force that began together, an empty end is latest, and then the earlier line wins" {
  ours = rebuilt_in_minutes(100, 200)
  news = published_at(ours.start - 5 * second, none, "T1")
  loser =
    each(PublishedHalt { ..news, line: 2, end: Int.max_value() }, PublishedHalt { ..news, line: 4 })
  winner = PublishedHalt { ..news, line: 3 }
  expect compare([ours], each([winner, loser], [loser, winner]), close)
    == [:only_published(loser), :excused(ours, winner, is_repeat: false)]
}

test "a halt in force is listed beside the first that has no partner, and no other stands in for it" {
  rebuilt = [
    rebuilt_in_minutes(100, 200),
    rebuilt_in_minutes(300, 400),
    rebuilt_in_minutes(500, none),
  ]
  (older, news) = (published_at(10 * minute, close, "MWC1"), published_at(20 * minute, close, "T1"))
  limit = published_at(100 * minute, 200 * minute)
  expect compare(rebuilt, [older, news, limit], close) == [
    :only_published(older),
    :both(rebuilt[0], limit),
    :excused(rebuilt[1], news, is_repeat: false),
    :excused(rebuilt[2], news, is_repeat: true),
  ]
}

test "a published limit halt that's still in force excuses nothing" {
  rebuilt = [rebuilt_in_minutes(100, 200), rebuilt_in_minutes(300, 400)]
  limit = published_at(100 * minute, each(none, some(close)))
  expect compare(rebuilt, [limit], close).map(row => verdict_of(row, close, 0))
    == [:end_differs, :not_published]
}

// A plain version of the excusing, which narrows the halts down by each rule in turn.
pub fn model_excuse(now: Nanos, published: [PublishedHalt], tape_end: Nanos) -> PublishedHalt? {
  var left =
    published.filter(halt => halt.reason == "T1" and halt.start <= now < (halt.end else no_end))
  left.retain(halt => now - halt.start > second)
  limit_began = now - 15 * second
  left.retain(halt => halt.end is not none or halt.start >= limit_began)
  left.retain(halt => (halt.end else no_end) >= min(now + 5 * minute, tape_end))
  last_start = try left.map(halt => halt.start).max()
  left.retain(halt => halt.start == last_start)
  last_end = try left.map(halt => halt.end else no_end).max()
  left.first_where(halt => (halt.end else no_end) == last_end)
}
