import ./comparison { published_at, rebuilt_at, verdicts_of }

test "halts match only to the nanosecond" {
  ours = [rebuilt_at(100, 200)]
  expect verdicts_of(ours, [published_at(100, 200)]) == [:matches]
  expect verdicts_of(ours, [published_at(each(99, 101), 200)]) == [:start_differs]
  expect verdicts_of(ours, [published_at(100, each(199, 201))]) == [:end_differs]
  expect verdicts_of(ours, [published_at(100, none)]) == [:end_differs]
}

test "a tolerance reaches just so far, either way, and an exact match is still one" {
  ours = [rebuilt_at(100, 200)]
  expect verdicts_of(ours, [published_at(100, 200)], 5) == [:matches]
  expect verdicts_of(ours, [published_at(each(95, 105), each(195, 200, 205))], 5)
    == [:within_tolerance]
  expect verdicts_of(ours, [published_at(100, each(195, 205))], 5) == [:within_tolerance]
  expect verdicts_of(ours, [published_at(each(94, 106), each(200, 300))], 5) == [:start_differs]
  expect verdicts_of(ours, [published_at(each(95, 100), each(some(194), some(206), none))], 5)
    == [:end_differs]
}

test "an open halt agrees with an end that the tolerance takes past the tape's" {
  ours = [rebuilt_at(900, none)]
  expect verdicts_of(ours, [published_at(900, none)], 5) == [:matches]
  expect verdicts_of(ours, [published_at(900, 1001)], 5) == [:matches_so_far]
  expect verdicts_of(ours, [published_at(900, each(996, 1000))], 5) == [:within_tolerance]
  expect verdicts_of(ours, [published_at(901, each(none, some(996), some(Int.max_value())))], 5)
    == [:within_tolerance]
  expect verdicts_of(ours, [published_at(each(900, 901), 995)], 5) == [:end_differs]
}

test "what happened after the tape ends isn't held against the exchange" {
  ours = [rebuilt_at(900, none)]
  expect verdicts_of(ours, [published_at(900, none)]) == [:matches]
  expect verdicts_of(ours, [published_at(900, 1001)]) == [:matches_so_far]
  expect verdicts_of(ours, [published_at(900, 1000)]) == [:end_differs]
  expect verdicts_of(ours, [published_at(1001, none)]) == [:not_published, :after_tape]
  expect verdicts_of([], [published_at(1000, none)]) == [:not_rebuilt]
}
