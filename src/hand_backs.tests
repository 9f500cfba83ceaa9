import ./samples { day, hand_back, monday }

test "a hand-back covers its first and last dates, and no others" {
  given = [hand_back(1, 2, made_on: day(-30))]
  expect [0, 1, 2, 3].map(week => holding_of(monday(week), given, day(-30)))
    == [:held, :returned_early, :returned_early, :held]
}

test "a hand-back on the day after the deadline is late" {
  expect holding_of(monday(1), [hand_back(1, 1, made_on: day(-29))], day(-30)) == :returned_late
}

test "giving a date back again doesn't make it late" {
  given = [hand_back(0, 3, made_on: day(-1)), hand_back(1, 1, made_on: day(-40))]
  expect holding_of(monday(1), given, day(-30)) == :returned_early
}

test "a date that has come can't be given back, even before the deadline" {
  given = [hand_back(0, 2, made_on: monday(1))]
  expect [0, 1, 2].map(week => holding_of(monday(week), given, monday(5)))
    == [:held, :held, :returned_early]
}
