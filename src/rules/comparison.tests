// The tests of whole comparisons, and what those of verdicts, pairing and excuses share.
import market { Tolerance, minute, second }
import ./excuses { model_excuse }
import ./pairing { model_pairs }
import ./verdicts { Verdict, verdict_of }

pub const last_time = 1000

pub fn rebuilt_at(start: Nanos, end: Nanos?) -> RebuiltHalt { RebuiltHalt { state: 0, start, end } }

pub fn published_at(start: Nanos, end: Nanos?, reason: Str = "LULD") -> PublishedHalt {
  PublishedHalt { line: 0, symbol: "A", start, end, reason }
}

pub fn verdicts_of(
  rebuilt: [RebuiltHalt],
  published: [PublishedHalt],
  tolerance: Tolerance = 0,
) -> List<Verdict> {
  compare(rebuilt, published, last_time).map(row => verdict_of(row, last_time, tolerance))
}

test "a pair's gaps are the published times less the rebuilt ones, and no other row has any" {
  (our_end, their_end, end) = each<(Nanos?, Nanos?, Gap)>(
    (200, 203, :nanos(3)),
    (200, none, :no_published_time),
    (none, 203, :no_rebuilt_time),
    (none, none, :no_rebuilt_time),
  )

  (ours, theirs) = (rebuilt_at(100, our_end), published_at(99, their_end))
  expect ComparisonRow.both(ours, theirs).gaps() == Gaps { start: :nanos(-1), end }

  others: List<ComparisonRow> = [
    :excused(ours, theirs, is_repeat: false),
    :excused(ours, theirs, is_repeat: true),
    :only_rebuilt(ours),
    :only_published(theirs),
  ]
  expect others.all(row => row.gaps() is none)
}

// The rules for halts of another kind need times of a real size.
pub const close = 1000 * minute

pub fn rebuilt_in_minutes(start: Int, end: Int?) -> RebuiltHalt {
  rebuilt_at(start * minute, end.map(at => at * minute))
}

type Few = Int where 1 <= it <= 12

test "each halt is in exactly one row, and an exact copy matches" (
  spans: List<(Few, Few)>,
  others: List<(Few, Few, Bool)>,
) {
  var now = 0, rebuilt = List<RebuiltHalt>()
  for (gap, length) in spans {
    rebuilt.push(rebuilt_at(now + gap, now + gap + length))
    now += gap + length
  }

  published = others.map(((start, length, is_news)) => {
    published_at(start, start + length, if is_news { "T1" } else { "LULD" })
  })

  rows = compare(rebuilt, published, last_time)
  expect rows.filter_map(row => row.rebuilt()) == rebuilt
  expect rows.count(row => row.published() is not none) == published.size
  expect rows.map(row => row.start()).is_sorted()
  for row in rows {
    if row.rebuilt() is some(ours) {
      expect (verdict_of(row, last_time, 0) is :matches)
        == published.has(published_at(ours.start, ours.end))
    }
  }
}

// What the plain versions take an empty end for.
pub const no_end = Int.max_value()

fn model_rows(
  rebuilt: [RebuiltHalt],
  published: [PublishedHalt],
  instants: [Nanos],
) -> List<ComparisonRow> {
  tape_end = instants.max() else panic("a tape's end is one of its instants")
  var rows = model_pairs(rebuilt, published.filter(halt => halt.reason == "LULD"), instants)
  for ours in rebuilt {
    if rows.any(row => row.rebuilt() == ours) { continue }
    rows.push(match model_excuse(ours.start, published, tape_end) {
      some(news) => :excused(ours, news, is_repeat: rows.any(row => row.published() == news))
      none => :only_rebuilt(ours)
    })
  }

  for theirs in published {
    if not rows.any(row => row.published() == theirs) { rows.push(:only_published(theirs)) }
  }

  rows.sorted_by(row => row.start())
}

// How far from a rebuilt halt's start a published time is drawn.
const leads = [
  -minute,
  -15 * second - 1,
  -15 * second,
  -second - 1,
  -second,
  0,
  1,
  5 * minute - 1,
  5 * minute,
  10 * minute,
]

test "with halts for news among them, all the rows agree with a plain version" (
  drawn: List<(u8, u8?, Bool)>,
) {
  // The tape ends as the last halt does, or else just after that begins, or just as it does.
  (last_end, tape_end) =
    each((some(70), 70 * minute), (none, each(70 * minute, 60 * minute + 1, 60 * minute)))
  rebuilt = [
    rebuilt_in_minutes(20, 30),
    rebuilt_in_minutes(40, 50),
    rebuilt_in_minutes(60, last_end),
  ]
  times = rebuilt.flat_map(ours => leads.map(lead => Nanos(ours.start + lead)))
  var published = List<PublishedHalt>()
  for line, (from, to, is_news) in drawn {
    start = times[from % times.size]
    ends = times.filter(time => time > start) + [close]
    end = to.map(at => ends[at % ends.size])
    published.push(PublishedHalt {
      ..published_at(start, end, if is_news { "T1" } else { "LULD" }),
      line,
    })
  }

  expect compare(rebuilt, published, tape_end)
    == model_rows(rebuilt, published, times.filter(time => time <= tape_end))
}
