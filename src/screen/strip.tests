import market { PublishedHalt, second }
import rules/listings { session_from, stuck_at_limit }
import ./fixtures { small_session }

fn drawn(review: Review, marked: Nanos?, columns: Int) -> Text {
  var terminal = ui.Session.new((columns, 4))
  terminal.render((edit provider) => with ui.View = edit provider { show(review, marked) }).text()
}

// The scale includes its last nanosecond, so a whole minute falls at the end of a column.
test "an hour is drawn at a minute to a column" {
  review = small_session().reviews[0]
  expect drawn(review, review.halts[0].start, 70) == """
    Limits    ····▲▲···▼▼····························▲▲···················
    Halts     ··········██████························██████··············
    Published ··········██████········░░░░░░··········██████··············
     09:30:00           ^                                         10:30:00
    """
}

test "there's no lane for published halts that weren't given" {
  expect not drawn(small_session(false).reviews[0], none, 70).contains("Published")
}

// An instrument that's at its limit from `start` until the tape ends.
fn stuck(start: Nanos, end: Nanos, halts: List<PublishedHalt>) -> Review {
  session_from([stuck_at_limit("A", start)], end, halts).reviews[0]
}

test "published halts are cut to the tape" {
  halts = [(0, 9), (0, 12), (19, 99), (30, 99)].map(((start, end)) => {
    PublishedHalt { line: 0, symbol: "A", start, end, reason: "LULD" }
  })

  expect drawn(stuck(10, 19, halts), 30, 20).contains("Published ██·······█")
}

test "a halt with no end is drawn to the end of the tape" {
  halts = [PublishedHalt { line: 0, symbol: "A", start: 15 * second, end: none, reason: "LULD" }]
  text = drawn(stuck(0, 30 * second - 1, halts), none, 20)
  expect text.contains("Halts     ·····█████\nPublished ·····█████")
}

test "the shortest and the longest tapes can be drawn at any width" {
  end = each(0, 15 * second, Int.max_value())
  expect drawn(stuck(0, end, []), end, each(11, 80, 500)).contains("▲")
}

test "a halt for news doesn't cover a published limit halt" {
  halts = [
    PublishedHalt { line: 0, symbol: "A", start: 2, end: 6, reason: "LULD" },
    PublishedHalt { line: 0, symbol: "A", start: 2, end: none, reason: "T1" },
  ]
  expect drawn(stuck(0, 9, halts), none, 20).contains("Published ··████░░░░")
}

type Instant = Int where 0 <= it <= 35

test "each column shows the published halts that fall in it, and one for a limit first" (
  spans: List<(Instant, Instant?, Bool)>,
) {
  halts = spans.first_items(4).map(((start, length, is_news)) => PublishedHalt {
    line: 0,
    symbol: "A",
    start,
    end: length.map(more => start + more + 1),
    reason: if is_news { "T1" } else { "LULD" },
  })

  // Each column has three nanoseconds.
  lane = List.filled_by(10, column => {
    here = halts.filter(halt => halt.start < 3 * column + 3 and (halt.end else 99) > 3 * column)
    if here.any(halt => halt.reason == "LULD") { "█" } else if here.is_empty() { "·" } else { "░" }
  })

  expect drawn(stuck(0, 29, halts), none, 20).contains("Published {lane.join("")}")
}
