import ./samples {
  change, day, delayed, excuse, storm, flown, hand_back, monday, season_of, weekly,
}

test "two series can't share an id" {
  expect season_of([weekly("1", "08:00"), weekly("2", "08:00"), weekly("1", "09:00")], [])
    .check() fails :repeated_id(Record { list: "series", index: 2 }, "BA1")
}

test "a flight can't be later than as_of" {
  flight = flown("1", "08:00")
  expect Season { ..season_of([], [flight]), as_of: flight.time }.check() succeeds
  expect Season {
    ..season_of([], [delayed(flight, 1s)]),
    as_of: flight.time,
  }.check() fails :after_as_of(Record { list: "flights", index: 0 })
}

test "a hand-back has to name dates of a listed series, and have been made already" {
  valid = hand_back(0, 1, made_on: monday(52))
  given = season_of([weekly("1", "08:00")], [])
  record = Record { list: "hand_backs", index: 0 }
  expect Season { ..given, hand_backs: [valid] }.check() succeeds
  expect Season {
    ..given,
    hand_backs: [HandBack { ..valid, series: "BA2" }],
  }.check() fails :unknown_series(record, "BA2")

  expect Season {
    ..given,
    hand_backs: [HandBack { ..valid, from: day(1), to: day(6) }],
  }.check() fails :no_dates(record)

  expect Season {
    ..given,
    hand_backs: [HandBack { ..valid, made_on: monday(53) }],
  }.check() fails :after_as_of(record)
}

test "an excuse has to name a series' dates and just one disruption, and have been made already" {
  valid = excuse(0, 1)
  given = Season { ..season_of([weekly("1", "08:00")], []), disruptions: [storm(0, 0)] }
  record = Record { list: "excuses", index: 0 }
  expect Season { ..given, excuses: [valid] }.check() succeeds
  expect Season {
    ..given,
    excuses: [Excuse { ..valid, series: "BA2" }],
  }.check() fails :unknown_series(record, "BA2")

  expect Season { ..given, excuses: [excuse(10, 11)] }.check() fails :no_dates(record)
  expect Season { ..given, excuses: [excuse(0, 53)] }.check() fails :after_as_of(record)
  expect Season {
    ..given,
    excuses: [Excuse { ..valid, disruption: "fog" }],
  }.check() fails :unknown_disruption(record, "fog")

  expect Season { ..given, disruptions: [storm(0, 0), storm(1, 1)] }.check() fails :repeated_id(
    Record { list: "disruptions", index: 1 },
    "storm",
  )
}

test "a change has to name dates of a listed series, and have been made already" {
  valid = change(9, at: "09:00")
  given = season_of([weekly("1", "08:00")], [])
  record = Record { list: "changes", index: 1 }
  expect Season {
    ..given,
    changes: [valid, Change { ..valid, made_on: monday(52) }],
  }.check() succeeds

  expect Season {
    ..given,
    changes: [valid, Change { ..valid, series: "BA2" }],
  }.check() fails :unknown_series(record, "BA2")

  dateless = each(Change { ..valid, from: day(64) }, Change { ..valid, from: day(1), to: day(6) })
  expect Season { ..given, changes: [valid, dateless] }.check() fails :no_dates(record)
  expect Season {
    ..given,
    changes: [valid, Change { ..valid, made_on: day(365) }],
  }.check() fails :after_as_of(record)
}
