import market { Price }

fn quote(time: Nanos, bid: Price?, ask: Price?) -> Record {
  :quote(Quote { time, line: 0, bid, ask })
}

fn band(time: Nanos, lower: Price, upper: Price) -> Record {
  :band(Band { time, line: 0, lower, upper })
}

// These are for a band from 95 to 105.
fn inside(time: Nanos) -> Record { quote(time, 99, 101) }
fn at_upper(time: Nanos) -> Record { quote(time, 105, 106) }
fn at_lower(time: Nanos) -> Record { quote(time, 94, 95) }

// Numbers the records' lines from 1, and replays them.
fn replay(records: [Record], end: Nanos) -> Timeline {
  var timeline = Timeline.new()
  for index, record in records {
    timeline.apply(match record {
      :quote(given) => :quote(Quote { ..given, line: index + 1 })
      :band(given) => :band(Band { ..given, line: index + 1 })
    })
  }

  timeline.advance(end)
  timeline
}

// The states that follow a normal opening at time 0.
fn after_opening(records: [Record], end: Nanos) -> List<(Phase, Int)> {
  var all: List<Record> = [band(0, 95, 105), inside(0)]
  all.extend(records)
  replay(all, end).states[1..].map(state => (state.phase, Int(state.start)))
}

test "a limit state that's resolved a nanosecond in time doesn't halt" {
  expect after_opening([at_upper(second), inside(16 * second - 1)], minute)
    == [(:limit(:up), second), (:normal, 16 * second - 1)]
}

test "a quote at fifteen seconds or later is too late, and doesn't move the halt" {
  expect after_opening([at_lower(7), inside(15 * second + each(7, 8, 30 * second))], minute)
    == [(:limit(:down), 7), (:halted, 15 * second + 7)]
}

test "a halt needs no later record, but the tape has to reach it" {
  expect after_opening([at_upper(0)], 15 * second - 1) == [(:limit(:up), 0)]
  expect after_opening([at_upper(0)], 15 * second) == [(:limit(:up), 0), (:halted, 15 * second)]
}

test "more quotes at the limit don't restart the fifteen seconds" {
  expect after_opening([at_upper(0), quote(9 * second, 107, none)], minute)
    == [(:limit(:up), 0), (:halted, 15 * second)]
}

test "leaving the limit restarts them, even for no time at all" {
  expect after_opening([at_upper(0), inside(second), at_upper(second)], minute)
    == [(:limit(:up), 0), (:normal, second), (:limit(:up), second), (:halted, 16 * second)]
}

test "a jump to the other limit restarts them" {
  expect after_opening([at_upper(0), at_lower(second)], minute)
    == [(:limit(:up), 0), (:limit(:down), second), (:halted, 16 * second)]
}

test "a crossed quote that's at both limits resolves neither" {
  expect after_opening([at_lower(0), quote(second, 105, 95)], minute)
    == [(:limit(:down), 0), (:halted, 15 * second)]
}

test "a band can begin a limit state, and resolve it" {
  expect after_opening([band(1, 90, 99), band(2, 90, 99.0001)], minute)
    == [(:limit(:up), 1), (:normal, 2)]
}

test "a quote that straddles a band, or lacks a side, isn't at a limit" {
  expect after_opening([quote(1, 90, 110), quote(2, none, 110), quote(3, 90, none)], minute) == []
}

test "a halt ends at the first quote after five minutes, under the latest band" {
  due = 15 * second + 5 * minute
  expect after_opening(
    [at_upper(0), inside(due - 1), band(due, 101, 120), inside(due + 5)],
    due + 5,
  ) == [(:limit(:up), 0), (:halted, 15 * second), (:limit(:down), due + 5)]
  expect after_opening([at_upper(0), inside(due)], due).last() == (:normal, due)
}

test "states begin at the first quote, with or without a band" {
  expect replay([band(1, 95, 105)], minute).states == []
  expect replay([at_upper(4)], minute).states.map(state => (state.phase, state.start))
    == [(:normal, 4)]
}

test "each state has its end and the quote that caused it" {
  timeline = replay([band(0, 95, 105), inside(1), at_upper(2), at_upper(3)], minute)
  expect timeline.states.map(state => state.cause.quote.line) == [2, 3, 3]
  expect timeline.end_of(0) == 2 and timeline.end_of(1) == 15 * second + 2
  expect timeline.end_of(2) is none
}

test "the latest possible time doesn't overflow" {
  last = Int.max_value()
  expect after_opening([at_upper(last - 1)], last) == [(:limit(:up), last - 1)]
  expect after_opening([at_upper(last - 15 * second), inside(last)], last).last() == (:halted, last)
}

// Generated tapes use few prices and gaps, so that records often tie or land on a deadline.
type Level = Int where 1 <= it <= 5

table Gap | seconds: Int {
  tie     | 0
  short   | 1
  medium  | 7
  exact   | 15
  long    | 299
}

type Step = quote(Gap, bid: Level?, ask: Level?) | band(Gap, lower: Level, width: Level)

// A plain version of the rules, which ticks through every second with a countdown. It returns each
// state's name, its first second and the line of its quote.
fn model(ticks: [(Int, Step)], last_second: Int) -> List<(Text, Int, Int)> {
  var states = List<(Text, Int, Int)>(), name = "", countdown = 0, state_line = 0
  var bid = -99, ask = 99, lower = 0, upper = 98, quote_line = 0, next = 0
  for now in 0..=last_second {
    countdown -= 1
    if (name == "up" or name == "down") and countdown == 0 {
      (name, countdown) = ("halted", 300)
      states.push((name, now, state_line))
    }

    while next < ticks.size and ticks[next].0 == now {
      step = ticks[next].1
      next += 1
      match step {
        :quote(_, b, a) => (bid, ask, quote_line) = (b else -99, a else 99, next)
        :band(_, low, width) => (lower, upper) = (low, low + width)
      }

      cannot_reopen = step is :band(_, _, _) | :quote(_, none, none)
      if quote_line == 0 or (name == "halted" and (countdown > 0 or cannot_reopen)) { continue }

      if name == "down" and ask <= lower { continue }
      wanted = if bid >= upper { "up" } else if ask <= lower { "down" } else { "normal" }
      if wanted != name {
        (name, countdown, state_line) = (wanted, 15, quote_line)
        states.push((name, now, state_line))
      }
    }
  }

  states
}

table model_name(phase: Phase) -> Text {
  :normal       => "normal"
  :limit(:up)   => "up"
  :limit(:down) => "down"
  :halted       => "halted"
}

fn price(level: Int) -> Price { Price.units(level * 10_000) }

test "the timeline agrees with a plain version" (steps: List<Step>, last_gap: Gap) {
  var now = 0, ticks = List<(Int, Step)>(), records = List<Record>()
  for step in steps {
    now += match step {
      :quote(gap, _, _) | :band(gap, _, _) => gap.seconds
    }

    ticks.push((now, step))
    records.push(match step {
      :quote(_, bid, ask) => quote(now * second, bid.map(n => price(n)), ask.map(n => price(n)))
      :band(_, lower, width) => band(now * second, price(lower), price(lower + width))
    })
  }

  end = now + last_gap.seconds
  rebuilt = replay(records, end * second).states
    .map(state => (model_name(state.phase), Int(state.start), Int(state.cause.quote.line)))
  expect rebuilt == model(ticks, end).map(((name, start, line)) => (name, start * second, line))
}
