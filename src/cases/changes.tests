// Whole seasons, run through the command: changes in mid-season.
import server/scenarios
import /src/changes { Change }
import /src/excuses { Disruption, Excuse }
import /src/main { expect_output }
import /src/samples {
  change, day, excuse, flown, flown_weekly, hand_back, monday, season_of, short_season, storm,
  weekly,
}
import /src/schedule { Flight, Series }
import /src/season { Season }

test "retimed and swapped series that fly punctually are kept" with scenarios {
  air_france = Series { ..weekly("5", "18:00", route: "CDG"), id: "AF5", airline: "AF" }
  var given = season_of(
    [
      weekly("1", "08:00"),
      weekly("2", "12:00", route: "EDI"),
      air_france,
      weekly("4", "15:00", route: "BOS"),
    ],
    [],
  )
  given.changes = [
    change(3, at: "09:00"),
    Change { ..change(4, at: "18:00"), series: "BA2", to: monday(8) },
    Change { ..change(4, at: "12:00"), series: "AF5", to: monday(8) },
    Change { ..change(5, number: "004"), series: "BA4" },
  ].map(listed => Change { ..listed, made_on: day(15) })
  for week in 0..10 {
    is_swapped = 4 <= week <= 8
    given.flights.extend([
      flown("1", if week < 3 { "08:00" } else { "09:00" }, week),
      flown("2", if is_swapped { "18:00" } else { "12:00" }, week, "EDI"),
      Flight {
        ..flown("5", if is_swapped { "12:00" } else { "18:00" }, week, "CDG"),
        airline: "AF",
      },
      flown("4", "15:00", week, "BOS"),
    ])
  }

  expect_output("", given, """
    SERIES  VERDICT  NEEDS  USED  EXCUSED  RETURNED  MISSED  FUTURE  REMARKS
    BA1     keep         0    10        0         0       0       0  7 changed, changed for good to BA1 JFK 09:00
    BA2     keep         0    10        0         0       0       0  5 changed
    AF5     keep         0    10        0         0       0       0  5 changed
    BA4     keep         0    10        0         0       0       0

    """)
}

test "a backdated retime puts no past date right, and clears no pattern" with scenarios {
  flights = List.filled_by(10, week => flown("1", if week == 6 { "10:00" } else { "09:00" }, week))
  changes = [Change { ..change(0, at: "09:00"), made_on: monday(5) }]
  given = Season { ..season_of([weekly("1", "08:00")], flights), changes }
  expect_output("--series BA1", given, """
    SERIES  VERDICT  NEEDS  USED  EXCUSED  RETURNED  MISSED  FUTURE  REMARKS
    BA1     lose         2     6        0         0       4       0  persistently at the wrong time, 4 changed, changed for good to BA1 JFK 09:00

    DATE        OUTCOME  FLIGHT   REMARKS
    2027-04-05  used     BA1 JFK  60 min late
    2027-04-12  used     BA1 JFK  60 min late
    2027-04-19  used     BA1 JFK  60 min late
    2027-04-26  missed   BA1 JFK  60 min late, persistently at the wrong time
    2027-05-03  missed   BA1 JFK  60 min late, persistently at the wrong time
    2027-05-10  missed   BA1 JFK  60 min late, persistently at the wrong time
    2027-05-17  missed   BA1 JFK  60 min late, persistently at the wrong time; changed to BA1 JFK 09:00
    2027-05-24  used     BA1 JFK  on time; changed to BA1 JFK 09:00
    2027-05-31  used     BA1 JFK  on time; changed to BA1 JFK 09:00
    2027-06-07  used     BA1 JFK  on time; changed to BA1 JFK 09:00

    """)
}

test "a slot that's lent for a month is one series, with a record for each holder" with scenarios {
  var given = season_of([weekly("1", "08:00")], [])
  given.changes.push(Change { ..change(3, "IB", "3", "MAD"), to: monday(6), made_on: day(15) })
  for week in 0..10 {
    at = if week is 0..=3 | 7 { "09:00" } else { "08:00" }
    given.flights.push(
      if week is 3 | 4 | 6 {
        Flight { ..flown("3", at, week, "MAD"), airline: "IB" }
      } else {
        flown("1", at, week)
      }
    )
  }

  expect_output("--series BA1", given, """
    SERIES  VERDICT  NEEDS  USED  EXCUSED  RETURNED  MISSED  FUTURE  REMARKS
    BA1     keep         0     8        0         0       2       0  persistently at the wrong time, 4 changed

    DATE        OUTCOME  FLIGHT   REMARKS
    2027-04-05  used     BA1 JFK  60 min late
    2027-04-12  used     BA1 JFK  60 min late
    2027-04-19  used     BA1 JFK  60 min late
    2027-04-26  used     IB3 MAD  60 min late; changed to IB3 MAD 08:00
    2027-05-03  used     IB3 MAD  on time; changed to IB3 MAD 08:00
    2027-05-10  missed   -        changed to IB3 MAD 08:00
    2027-05-17  used     IB3 MAD  on time; changed to IB3 MAD 08:00
    2027-05-24  missed   BA1 JFK  60 min late, persistently at the wrong time
    2027-05-31  used     BA1 JFK  on time
    2027-06-07  used     BA1 JFK  on time

    """)
}

test "excuses go by each date's terms, and hand-backs outlast a transfer" with scenarios {
  flights = [
    flown("1", "08:00", 0),
    flown("1", "08:00", 1),
    flown("1", "08:00", 4, "EWR"),
    Flight { ..flown("9", "08:10", 7, "EWR"), airline: "IB" },
  ]

  given = Season {
    ..season_of([weekly("1", "08:00")], flights),
    changes: [
      Change { ..change(3, route: "EWR"), made_on: day(-4) },
      Change { ..change(6, "IB"), made_on: day(-3) },
    ],
    hand_backs: [hand_back(8, 8, made_on: day(-75)), hand_back(9, 9, made_on: day(57))],
    disruptions: [
      Disruption { ..storm(2, 3), routes: :only(["JFK"]) },
      Disruption { ..storm(5, 6), id: "strike", cause: :strike, airlines: :only(["IB"]) },
    ],
    excuses: [
      Excuse { ..excuse(2, 3), made_on: monday(4) },
      Excuse { ..excuse(5, 6), disruption: "strike", made_on: monday(7) },
    ],
  }

  expect_output("--series BA1", given, """
    SERIES  VERDICT  NEEDS  USED  EXCUSED  RETURNED  MISSED  FUTURE  REMARKS
    BA1     lose         2     4        2         1       3       0  1 returned late, 2 missed with an excuse refused, 7 changed, changed for good to IB1 EWR 08:00

    DATE        OUTCOME   FLIGHT   REMARKS
    2027-04-05  used      BA1 JFK  on time
    2027-04-12  used      BA1 JFK  on time
    2027-04-19  excused   -        storm accepted
    2027-04-26  missed    -        storm refused, as it didn't affect this route; changed to BA1 EWR 08:00
    2027-05-03  used      BA1 EWR  on time; changed to BA1 EWR 08:00
    2027-05-10  missed    -        strike refused, as it didn't affect this airline; changed to BA1 EWR 08:00
    2027-05-17  excused   -        strike accepted; changed to IB1 EWR 08:00
    2027-05-24  used      IB9 EWR  on time; changed to IB1 EWR 08:00
    2027-05-31  returned  -        changed to IB1 EWR 08:00
    2027-06-07  missed    -        returned late; changed to IB1 EWR 08:00

    """)
}

test "changes that overlap are settled term by term" with scenarios {
  var given = season_of([weekly("1", "08:00", weeks: 6)], [])
  given.as_of = day(-1).start_of_day()
  given.changes = [
    Change { ..change(2, at: "09:00"), made_on: day(-3) },
    Change { ..change(1, number: "07", at: "10:00"), made_on: day(-4) },
    Change { ..change(3, at: "11:00"), to: monday(3), made_on: day(-3) },
    Change { ..change(4, number: "01", at: "08:00"), to: monday(4), made_on: day(-2) },
    Change { ..change(5, route: "EWR"), to: monday(5), made_on: day(-2) },
  ]
  expect_output("--series BA1", given, """
    SERIES  VERDICT  NEEDS  USED  EXCUSED  RETURNED  MISSED  FUTURE  REMARKS
    BA1     at risk      5     0        0         0       0       6  4 changed, changed for good to BA07 JFK 09:00

    DATE        OUTCOME  FLIGHT  REMARKS
    2027-04-05  future   -
    2027-04-12  future   -       changed to BA07 JFK 10:00
    2027-04-19  future   -       changed to BA07 JFK 09:00
    2027-04-26  future   -       changed to BA07 JFK 11:00
    2027-05-03  future   -
    2027-05-10  future   -       changed to BA07 EWR 09:00

    """)
}

test "--json ends a date with its changed terms, and a series with those for good" with scenarios {
  var given = short_season([weekly("1", "08:00", weeks: 3)], flown_weekly("1", "08:00", [0, 1]))
  given.as_of = day(15).start_of_day() + 3h
  given.rules.threshold.percent = 60
  given.changes = [
    Change { ..change(1, at: "14:00"), to: monday(1), made_on: day(1) },
    Change { ..change(2, at: "20:00"), made_on: day(1) },
  ]
  report = [
    `{"standings":[{"id":"BA1","decision":{"verdict":"at_risk","flights_needed":1},`,
    `"tally":{"used":1,"excused":0,"returned":0,"missed":1,"future":1},`,
    `"is_persistently_mistimed":false,"dates":[`,
    `{"date":"2027-04-05","outcome":"used","holding":"held",`,
    `"operation":{"flight":0,"minutes_late":0,"timing":"on_time"},"rulings":[]},`,
    `{"date":"2027-04-12","outcome":"missed","holding":"held","rulings":[],`,
    `"outside_window":{"flight":1,"minutes_late":-360},`,
    `"changed_to":{"airline":"BA","number":"1","route":"JFK","time":"14:00"}},`,
    `{"date":"2027-04-19","outcome":"future","holding":"held","rulings":[],`,
    `"changed_to":{"airline":"BA","number":"1","route":"JFK","time":"20:00"}}],`,
    `"changed_for_good":{"airline":"BA","number":"1","route":"JFK","time":"20:00"}}],`,
    `"unmatched":[1]}`,
  ].join("")
  expect_output("--json", given, "{report}\n")
}
