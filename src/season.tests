import ./samples {
  change, day, delayed, excuse, storm, flown, hand_back, landing, monday, season_of, weekly,
}

test "each problem names its records" {
  record = Record { list: "excuses", index: 2 }
  expect "{Problem.repeated_flight(0, 3)}" == "flights[0] and flights[3] are the same flight"
  expect "{Problem.no_dates(record)}" == "excuses[2] includes no date of its series"
  expect "{Problem.unknown_series(record, "BA2")}"
    == `excuses[2] names the series "BA2", which isn't listed`
  expect "{Problem.unknown_disruption(record, "fog")}"
    == `excuses[2] names the disruption "fog", which isn't listed`
}

test "two series can't share an id" {
  expect season_of([weekly("1", "08:00"), weekly("2", "08:00"), weekly("1", "09:00")], [])
    .check() fails :repeated_id(Record { list: "series", index: 2 }, "BA1")
}

test "a flight can't be logged twice, even with another spelling of its number" {
  again = each(flown("1", "08:00"), flown("001", "08:00:30"), flown("1", "08:00", route: "BOS"))
  expect season_of([], [flown("1", "08:00"), flown("2", "08:00"), again])
    .check() fails :repeated_flight(0, 2)
}

test "one aircraft can't take off as two codeshare flights" {
  flight = Flight { ..flown("1", "08:00"), aircraft: "GXWBA" }
  codeshare = Flight { ..flight, airline: "AA", number: "6001" }
  expect season_of([], [flight, codeshare]).check() fails :repeated_flight(0, 1)
  season_of([], [flight, Flight { ..codeshare, aircraft: "N717AN" }]).check()
}

test "records in neighboring minutes are one flight, and those further apart are two" {
  first = Flight { ..flown("1", "08:29:59"), aircraft: "GXWBA" }
  again = each(Flight { ..first, aircraft: none }, Flight { ..first, airline: "AA", number: "6" })
  direction = each(-1, 1)
  expect season_of([], [first, delayed(again, each(2s, 1m - 1us, 1m) * direction)])
    .check() fails :repeated_flight(0, 1)
  season_of([], [first, delayed(again, each(61s, -2m))]).check()
}

// The ways that a log may write a time: as it was, or cut, rounded or raised to a whole minute.
fn as_logged(moment: Moment) -> List<Moment> {
  [moment] + [0s, 30s, 1m - 1us].map(bias => Moment.from_seconds(minute_of(moment + bias) * 60))
}

test "one takeoff is caught, however each of two logs writes its time" (millis: u32) {
  flight = Flight { ..delayed(flown("1", "08:00"), Int(millis) * 1ms), aircraft: "GXWBA" }
  again = each(Flight { ..flight, aircraft: none }, Flight { ..flight, airline: "AA", number: "6" })
  for one in as_logged(flight.time) {
    for other in as_logged(flight.time) {
      expect season_of([], [Flight { ..flight, time: one }, Flight { ..again, time: other }])
        .check() fails :repeated_flight(0, 1)
    }
  }
}

test "a flight is checked for repeats in the minutes on both sides of it" {
  apart = [flown("1", "08:00:00"), flown("1", "08:04:59")]
  expect season_of([], apart + [flown("1", "08:01:59")]).check() fails :repeated_flight(0, 2)
  expect season_of([], apart + [flown("1", "08:03:00")]).check() fails :repeated_flight(1, 2)
  season_of([], apart + [flown("1", each("08:02:00", "08:02:59"))]).check()
}

test "a flight can't be later than as_of" {
  flight = flown("1", "08:00")
  Season { ..season_of([], [flight]), as_of: flight.time }.check()
  expect Season {
    ..season_of([], [delayed(flight, 1s)]),
    as_of: flight.time,
  }.check() fails :after_as_of(Record { list: "flights", index: 0 })
}

test "a hand-back has to name dates of a listed series, and have been made already" {
  valid = hand_back(0, 1, made_on: monday(52))
  given = season_of([weekly("1", "08:00")], [])
  record = Record { list: "hand_backs", index: 0 }
  Season { ..given, hand_backs: [valid] }.check()
  expect Season {
    ..given,
    hand_backs: [HandBack { ..valid, series: "BA2" }],
  }.check() fails :unknown_series(record, "BA2")

  expect Season {
    ..given,
    hand_backs: [HandBack { ..valid, from: day(1), to: day(6) }],
  }.check() fails :no_dates(record)

  expect Season {
    ..given,
    hand_backs: [HandBack { ..valid, made_on: monday(53) }],
  }.check() fails :after_as_of(record)
}

test "an excuse has to name a series' dates and just one disruption, and have been made already" {
  valid = excuse(0, 1)
  given = Season { ..season_of([weekly("1", "08:00")], []), disruptions: [storm(0, 0)] }
  record = Record { list: "excuses", index: 0 }
  Season { ..given, excuses: [valid] }.check()
  expect Season {
    ..given,
    excuses: [Excuse { ..valid, series: "BA2" }],
  }.check() fails :unknown_series(record, "BA2")

  expect Season { ..given, excuses: [excuse(10, 11)] }.check() fails :no_dates(record)
  expect Season { ..given, excuses: [excuse(0, 53)] }.check() fails :after_as_of(record)
  expect Season {
    ..given,
    excuses: [Excuse { ..valid, disruption: "fog" }],
  }.check() fails :unknown_disruption(record, "fog")

  expect Season { ..given, disruptions: [storm(0, 0), storm(1, 1)] }.check() fails :repeated_id(
    Record { list: "disruptions", index: 1 },
    "storm",
  )
}

test "a change has to name dates of a listed series, and have been made already" {
  valid = change(9, at: "09:00")
  given = season_of([weekly("1", "08:00")], [])
  record = Record { list: "changes", index: 1 }
  Season { ..given, changes: [valid, Change { ..valid, made_on: monday(52) }] }.check()
  expect Season {
    ..given,
    changes: [valid, Change { ..valid, series: "BA2" }],
  }.check() fails :unknown_series(record, "BA2")

  dateless = each(Change { ..valid, from: day(64) }, Change { ..valid, from: day(1), to: day(6) })
  expect Season { ..given, changes: [valid, dateless] }.check() fails :no_dates(record)
  expect Season {
    ..given,
    changes: [valid, Change { ..valid, made_on: day(365) }],
  }.check() fails :after_as_of(record)
}

// BA1 takes off on ten Mondays.
fn takeoff(partner: Id? = none) -> Series { Series { ..weekly("1", "08:00"), partner } }

test "naming a partner on either series, or on both, pairs the two" {
  (one, other): (Id?, Id?) = each(("BA2", none), (none, "BA1"), ("BA2", "BA1"))
  series = [takeoff(one), weekly("3", "15:00"), landing("2", "06:00", partner: other)]
  expect season_of(series, []).partners() == Map.of_pairs([(0, 2), (2, 0)])
}

test "a partner has to be listed, and to have the other movement" {
  record = Record { list: "series", index: 1 }
  other = weekly("3", "15:00")
  expect season_of([other, takeoff("BA2")], []).check() fails :unknown_series(record, "BA2")
  expect season_of([other, takeoff("BA3")], []).check() fails :same_movement(record, "BA3")
  expect season_of([other, takeoff("BA1")], []).check() fails :same_movement(record, "BA1")
}

test "one date within a day of the partner's is enough, and none isn't" {
  season_of([takeoff("BA2"), landing("2", "06:00", first_day: each(-64, -1, 0, 1, 62, 64))], [])
    .check()

  apart = landing("2", "06:00", first_day: each(-70, -69, -65, -2, 2, 3, 4, 5, 65, 69, 70))
  expect season_of([takeoff("BA2"), apart], []).check() fails :no_dates_together(
    Record { list: "series", index: 0 },
    "BA2",
  )
}

test "no series has two partners, and the later `partner` is the mistake" {
  record = Record { list: "series", index: 2 }
  (second, fourth) = (landing("2", "06:00", partner: "BA1"), landing("4", "07:00"))
  expect season_of([takeoff("BA2"), landing("2", "06:00"), Series { ..fourth, partner: "BA1" }], [])
    .check() fails :already_paired(record, "BA1", "BA2")
  expect season_of([takeoff(), second, Series { ..fourth, partner: "BA1" }], [])
    .check() fails :already_paired(record, "BA1", "BA2")
  expect season_of([second, fourth, takeoff("BA4")], []).check() fails :already_paired(
    record,
    "BA1",
    "BA2",
  )
}
