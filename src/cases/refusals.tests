// Whole seasons, run through the command: wrong partners, twins and repeated flights.
import json
import server/scenarios
import /src/changes { Change }
import /src/hand_backs { HandBack }
import /src/main { expect_output, expect_refusal }
import /src/samples {
  change, day, flown, flown_weekly, hand_back, landing, monday, season_of, short_season, weekly,
}
import /src/schedule { Flight, Series }

test "a second series that names the same partner is refused" with scenarios {
  takeoffs = [weekly("1", "08:00", weeks: 5), weekly("3", "15:00", weeks: 5)]
  series =
    [landing("2", "06:00", weeks: 5)] + takeoffs.map(series => Series { ..series, partner: "BA2" })
  expect_refusal(
    json.encode(season_of(series, [])),
    `series[2] names a partner, but "BA2" is already paired with "BA1"`,
  )
}

test "a partner that's two days away is refused" with scenarios {
  wednesdays = Series { ..weekly("1", "08:00"), first: day(2), last: day(30), partner: "BA2" }
  series = [landing("2", "06:00", weeks: 5), wednesdays]
  expect_refusal(
    json.encode(season_of(series, [])),
    `series[1] and its partner "BA2" have no dates within a day of each other`,
  )
}

test "a partner with the same movement is refused" with scenarios {
  series = [
    Series { ..weekly("1", "08:00", weeks: 5), partner: "BA3" },
    weekly("3", "15:00", weeks: 5),
  ]
  expect_refusal(
    json.encode(season_of(series, [])),
    `series[0] has the same movement as its partner "BA3"`,
  )
}

test "a slot that's listed twice is refused" with scenarios {
  series = weekly("1", "08:00", weeks: 5)
  flights = flown_weekly("1", "08:00", [0, 1, 2, 3, 4])
  given = season_of([series, Series { ..series, id: "BA1-again" }], flights)
  expect_refusal(
    json.encode(given),
    `series[1] has the same airline, number, movement and time as "BA1" on 2027-04-05`,
  )
}

test "twins are found by each held date's own terms, whatever its route" with scenarios {
  series = weekly("1", "08:00", weeks: 5)
  var given = season_of([series], [])
  given.series += [
    Series { ..series, id: "landing", movement: :landing },
    Series { ..series, id: "given back" },
    Series { ..series, id: "retimed" },
    weekly("2", "08:00", weeks: 5, route: "BOS"),
  ]

  made_on = day(-35)
  given.hand_backs = [HandBack { ..hand_back(0, 4, made_on), series: "given back" }]
  given.changes = [
    Change { ..change(0, at: "14:00"), series: "retimed", made_on },
    Change { ..change(2, number: "01"), series: "BA2", to: monday(2), made_on },
  ]

  expect_refusal(
    json.encode(given),
    `series[4] has the same airline, number, movement and time as "BA1" on 2027-04-19`,
  )
}

test "two series may list one slot if each date is given back by one of them" with scenarios {
  slot = weekly("1", "08:00", weeks: 2)
  series = [Series { ..slot, id: "first" }, Series { ..slot, id: "second" }]
  var given = short_season(series, flown_weekly("1", "08:00", [0, 1]))
  given.hand_backs = [
    HandBack { ..hand_back(1, 1, made_on: day(-30)), series: "first" },
    HandBack { ..hand_back(0, 0, made_on: day(-29)), series: "second" },
  ]

  standing = [
    `{"id":"second","decision":{"verdict":"lose","flights_needed":1},`,
    `"tally":{"used":1,"excused":0,"returned":0,"missed":1,"future":0},`,
    `"is_persistently_mistimed":false,"dates":[`,
    `{"date":"2027-04-05","outcome":"missed","holding":"returned_late","rulings":[]},`,
    `{"date":"2027-04-12","outcome":"used","holding":"held",`,
    `"operation":{"flight":1,"minutes_late":0,"timing":"on_time"},"rulings":[]}]}`,
  ].join("")
  expect_output("--series second --json", given, "{standing}\n")
}

test "one takeoff that's logged under two airlines' numbers is refused" with scenarios {
  series = [weekly("1", "08:00"), Series { ..weekly("7", "08:00"), id: "IB7", airline: "IB" }]
  flights = [
    Flight { ..flown("1", "08:00"), aircraft: "GXWBA" },
    Flight { ..flown("7", "08:01"), airline: "IB", aircraft: "GXWBA" },
  ]

  expect_refusal(
    json.encode(season_of(series, flights)),
    "flights[0] and flights[1] are the same flight",
  )
}
