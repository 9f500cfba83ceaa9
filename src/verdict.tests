fn decision(
  used: Size = 0,
  excused: Size = 0,
  returned: Size = 0,
  missed: Size = 0,
  future: Size = 0,
) -> (Verdict, Size?) {
  decided = decide(Tally { used, excused, returned, missed, future }, Threshold {})
  (decided.verdict, decided.flights_needed)
}

test "exactly 80% keeps a series, and one flight fewer loses it" {
  expect decision(used: 24, missed: 6) == (:keep, 0)
  expect decision(used: 23, missed: 7) == (:lose, 1)
}

test "the number of flights needed is rounded up" {
  expect decision(used: 24, missed: 7) == (:lose, 1)
  expect decision(used: 25, missed: 6) == (:keep, 0)
}

test "a series is at risk while its future dates could still save it" {
  expect decision(future: 30) == (:at_risk, 24)
  expect decision(used: 10, missed: 6, future: 14) == (:at_risk, 14)
  expect decision(used: 10, missed: 7, future: 13) == (:lose, 14)
  expect decision(used: 24, future: 6) == (:keep, 0)
}

test "an excused date counts as flown, and a returned one doesn't count at all" {
  expect decision(used: 4, excused: 4, missed: 2) == (:keep, 0)
  expect decision(used: 4, returned: 4, missed: 2) == (:lose, 1)
  expect decision(used: 8, returned: 20, missed: 2) == (:keep, 0)
}

test "a series with too few dates left is lost" {
  expect decision(returned: 30) == (:lose, none)
  expect decision(used: 4, returned: 26) == (:lose, none)
  expect decision(used: 5, returned: 25) == (:keep, 0)
}
