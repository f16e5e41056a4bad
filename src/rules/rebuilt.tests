import market { Band, Quote, second }

test "a timeline's halts are listed with their positions" {
  var replayed = Timeline.new()
  replayed.apply(:band(Band { time: 0, line: 1, lower: 1, upper: 2 }))
  replayed.apply(:quote(Quote { time: 0, line: 2, bid: 2, ask: 3 }))
  replayed.apply(:quote(Quote { time: 400 * second, line: 3, bid: 2, ask: 3 }))
  replayed.advance(500 * second)
  expect rebuilt_halts(replayed) == [
    RebuiltHalt { state: 1, start: 15 * second, end: 400 * second },
    RebuiltHalt { state: 3, start: 415 * second, end: none },
  ]
}
