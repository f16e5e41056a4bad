import market { Price }

fn quote(time: Nanos, bid: Price?, ask: Price?) -> Record {
  :quote(Quote { time, line: 0, bid, ask })
}

fn band(time: Nanos, lower: Price, upper: Price) -> Record {
  :band(Band { time, line: 0, lower, upper })
}

// These are for a band from 95 to 105.
fn inside(time: Nanos) -> Record { quote(time, 99, 101) }
fn at_upper(time: Nanos) -> Record { quote(time, 105, 106) }
fn at_lower(time: Nanos) -> Record { quote(time, 94, 95) }

// Numbers the records' lines from 1, and replays them.
fn replay(records: [Record], end: Nanos) -> Timeline {
  var timeline = Timeline.new()
  for index, record in records {
    timeline.apply(match record {
      :quote(given) => :quote(Quote { ..given, line: index + 1 })
      :band(given) => :band(Band { ..given, line: index + 1 })
    })
  }

  timeline.advance(end)
  timeline
}

// The states that follow a normal opening at time 0.
fn after_opening(records: [Record], end: Nanos) -> List<(Phase, Int)> {
  var all: List<Record> = [band(0, 95, 105), inside(0)]
  all.extend(records)
  replay(all, end).states[1..].map(state => (state.phase, Int(state.start)))
}

test "a limit state that's resolved a nanosecond in time doesn't halt" {
  expect after_opening([at_upper(second), inside(16 * second - 1)], minute)
    == [(:limit(:up), second), (:normal, 16 * second - 1)]
}

test "a quote at fifteen seconds or later is too late, and doesn't move the halt" {
  expect after_opening([at_lower(7), inside(15 * second + each(7, 8, 30 * second))], minute)
    == [(:limit(:down), 7), (:halted, 15 * second + 7)]
}

test "a halt needs no later record, but the tape has to reach it" {
  expect after_opening([at_upper(0)], 15 * second - 1) == [(:limit(:up), 0)]
  expect after_opening([at_upper(0)], 15 * second) == [(:limit(:up), 0), (:halted, 15 * second)]
}

test "more quotes at the limit don't restart the fifteen seconds" {
  expect after_opening([at_upper(0), quote(9 * second, 107, none)], minute)
    == [(:limit(:up), 0), (:halted, 15 * second)]
}

test "leaving the limit restarts them, even for no time at all" {
  expect after_opening([at_upper(0), inside(second), at_upper(second)], minute)
    == [(:limit(:up), 0), (:normal, second), (:limit(:up), second), (:halted, 16 * second)]
}

test "a jump to the other limit restarts them" {
  expect after_opening([at_upper(0), at_lower(second)], minute)
    == [(:limit(:up), 0), (:limit(:down), second), (:halted, 16 * second)]
}

test "a crossed quote that's at both limits resolves neither" {
  expect after_opening([at_lower(0), quote(second, 105, 95)], minute)
    == [(:limit(:down), 0), (:halted, 15 * second)]
}

test "a band can begin a limit state, and resolve it" {
  expect after_opening([band(1, 90, 99), band(2, 90, 99.0001)], minute)
    == [(:limit(:up), 1), (:normal, 2)]
}

test "a quote that straddles a band, or lacks a side, isn't at a limit" {
  expect after_opening([quote(1, 90, 110), quote(2, none, 110), quote(3, 90, none)], minute) == []
}

test "a halt ends at the first quote after five minutes, under the latest band" {
  due = 15 * second + 5 * minute
  expect after_opening(
    [at_upper(0), inside(due - 1), band(due, 101, 120), inside(due + 5)],
    due + 5,
  ) == [(:limit(:up), 0), (:halted, 15 * second), (:limit(:down), due + 5)]
  expect after_opening([at_upper(0), inside(due)], due).last() == (:normal, due)
}

test "states begin at the first quote, with or without a band" {
  expect replay([band(1, 95, 105)], minute).states == []
  expect replay([at_upper(4)], minute).states.map(state => (state.phase, state.start))
    == [(:normal, 4)]
}

test "each state has its end and the quote that caused it" {
  timeline = replay([band(0, 95, 105), inside(1), at_upper(2), at_upper(3)], minute)
  expect timeline.states.map(state => state.cause.quote.line) == [2, 3, 3]
  expect timeline.end_of(0) == 2 and timeline.end_of(1) == 15 * second + 2
  expect timeline.end_of(2) is none
}

test "the latest possible time doesn't overflow" {
  last = Int.max_value()
  expect after_opening([at_upper(last - 1)], last) == [(:limit(:up), last - 1)]
  expect after_opening([at_upper(last - 15 * second), inside(last)], last).last() == (:halted, last)
}
