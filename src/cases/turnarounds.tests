// Whole seasons, run through the command: excuses that pass between partners.
import time { Date }
import server/scenarios
import /src/changes { Change }
import /src/excuses { Disruption, Excuse }
import /src/main { expect_output }
import /src/samples {
  change, closure, day, delayed, excuse, flown, flown_weekly, hand_back, landed_weekly, landing,
  season_of, storm, weekly,
}
import /src/schedule { Flight, Id, Series }
import /src/season { Season }
import /src/verdict { Threshold }

// BA2 lands from JFK at 06:00 on Mondays, and its aircraft leaves for JFK as BA1 at 08:00.
fn turnaround(weeks: Int) -> List<Series> {
  [landing("2", "06:00", weeks), Series { ..weekly("1", "08:00", weeks), partner: "BA2" }]
}

// Both halves are flown on time in these weeks.
fn turned_around(weeks: [Int]) -> List<Flight> {
  landed_weekly("2", "06:00", weeks) + flown_weekly("1", "08:00", weeks)
}

fn at_jfk(first_week: Int, last_week: Int) -> Disruption {
  Disruption { ..storm(first_week, last_week), routes: :only(["JFK"]) }
}

test "one excuse covers both halves of a turnaround, and no other series" with scenarios {
  flights = turned_around([0, 3, 4]) + flown_weekly("3", "15:00", [0, 3, 4])
  given = Season {
    ..season_of(turnaround(5) + [weekly("3", "15:00", weeks: 5)], flights),
    disruptions: [at_jfk(1, 2)],
    excuses: [Excuse { ..excuse(1, 2), series: "BA2" }],
  }

  expect_output("", given, """
    SERIES  VERDICT  NEEDS  USED  EXCUSED  RETURNED  MISSED  FUTURE  REMARKS
    BA2     keep         0     3        2         0       0       0
    BA1     keep         0     3        2         0       0       0
    BA3     lose         1     3        0         0       2       0

    """)
}

test "a partner's accepted excuses are listed after a date's own rulings" with scenarios {
  flights = turned_around([0, 7])
  var given = Season {
    ..season_of(turnaround(8), flights + [flown("1", "10:00", 2)]),
    hand_backs: [hand_back(3, 3, made_on: day(-75))],
    disruptions: [
      at_jfk(1, 4),
      Disruption { ..at_jfk(5, 5), id: "engine", cause: :technical },
      Disruption { ..at_jfk(6, 6), id: "strike", cause: :strike },
    ],
    excuses: [
      Excuse { ..excuse(1, 4), series: "BA2", made_on: day(29) },
      Excuse { ..excuse(1, 1), made_on: day(38) },
      excuse(4, 4),
      Excuse { ..excuse(5, 5), series: "BA2", disruption: "engine" },
      Excuse { ..excuse(6, 6), disruption: "strike" },
    ],
  }

  given.series[0].partner = "BA1"
  expect_output("--series BA1", given, """
    SERIES  VERDICT  NEEDS  USED  EXCUSED  RETURNED  MISSED  FUTURE  REMARKS
    BA1     keep         0     3        3         1       1       0

    DATE        OUTCOME   FLIGHT   REMARKS
    2027-04-05  used      BA1 JFK  on time
    2027-04-12  excused   -        storm refused, as it was claimed too late; storm accepted for BA2
    2027-04-19  used      BA1 JFK  120 min late; storm accepted for BA2
    2027-04-26  returned  -        storm accepted for BA2
    2027-05-03  excused   -        storm accepted; storm accepted for BA2
    2027-05-10  missed    -
    2027-05-17  excused   -        strike accepted
    2027-05-24  used      BA1 JFK  on time

    """)
}

test "--json says which partner claimed a ruling, even overnight" with scenarios {
  tuesdays = Series { ..weekly("1", "06:00"), first: day(8), last: day(15) }
  var given = Season {
    ..season_of([landing("2", "22:00", weeks: 3, partner: "BA1"), tuesdays], []),
    disruptions: [Disruption { ..at_jfk(0, 2), to: day(15) }],
    excuses: [Excuse { ..excuse(0, 1), to: day(8), made_on: day(9) }],
  }

  given.rules.threshold = Threshold { percent: 50, min_dates: 2 }
  report = [
    `{"standings":[{"id":"BA2","decision":{"verdict":"lose","flights_needed":1},`,
    `"tally":{"used":0,"excused":1,"returned":0,"missed":2,"future":0},`,
    `"is_persistently_mistimed":false,"dates":[`,
    `{"date":"2027-04-05","outcome":"missed","holding":"held","rulings":[]},`,
    `{"date":"2027-04-12","outcome":"excused","holding":"held",`,
    `"rulings":[{"disruption":"storm","finding":"accepted","claimed_for":"BA1"}]},`,
    `{"date":"2027-04-19","outcome":"missed","holding":"held","rulings":[]}]},`,
    `{"id":"BA1","decision":{"verdict":"keep","flights_needed":0},`,
    `"tally":{"used":0,"excused":1,"returned":0,"missed":1,"future":0},`,
    `"is_persistently_mistimed":false,"dates":[`,
    `{"date":"2027-04-13","outcome":"excused","holding":"held",`,
    `"rulings":[{"disruption":"storm","finding":"accepted"}]},`,
    `{"date":"2027-04-20","outcome":"missed","holding":"held","rulings":[]}]}],"unmatched":[]}`,
  ].join("")
  expect_output("--json", given, "{report}\n")
}

test "a partner's excuse keeps a delay out of a pattern of wrong times" with scenarios {
  flights = turned_around([0, 1, 2, 3, 4]).map(flight => delayed(flight, 1h))
  given = Season {
    ..season_of(turnaround(5), flights),
    disruptions: [Disruption { ..storm(0, 1), id: "radar", cause: :air_traffic_control }],
    excuses: [Excuse { ..excuse(0, 1), series: "BA2", disruption: "radar" }],
  }

  expect_output("--series BA1", given, """
    SERIES  VERDICT  NEEDS  USED  EXCUSED  RETURNED  MISSED  FUTURE  REMARKS
    BA1     keep         0     5        0         0       0       0

    DATE        OUTCOME  FLIGHT   REMARKS
    2027-04-05  used     BA1 JFK  60 min late; radar accepted for BA2
    2027-04-12  used     BA1 JFK  60 min late; radar accepted for BA2
    2027-04-19  used     BA1 JFK  60 min late
    2027-04-26  used     BA1 JFK  60 min late
    2027-05-03  used     BA1 JFK  60 min late

    """)
}

// JFK closes on 20 April, and the next day these takeoffs claim their last two dates.
fn closed_after_three_weeks(series: [Series], flights: [Flight], claimants: [Id]) -> Season {
  Season {
    ..season_of(series, flights),
    disruptions: [closure("closure", 15, 40, ["JFK"])],
    excuses: claimants.map(id => {
      Excuse { ..excuse(3, 4), series: id, disruption: "closure", made_on: day(16) }
    }),
  }
}

fn to_boston(series: Id, made_on: Date) -> Change {
  Change { ..change(3, route: "BOS"), series, made_on }
}

test "an excuse that has passed on outlasts the partner's reroute" with scenarios {
  flights = turned_around([0, 1, 2]) + flown_weekly("1", "08:00", [3, 4], "BOS")
  given = Season {
    ..closed_after_three_weeks(turnaround(5), flights, ["BA1"]),
    changes: [to_boston("BA1", day(18))],
  }

  expect_output("--series BA2", given, """
    SERIES  VERDICT  NEEDS  USED  EXCUSED  RETURNED  MISSED  FUTURE  REMARKS
    BA2     keep         0     3        2         0       0       0

    DATE        OUTCOME  FLIGHT   REMARKS
    2027-04-05  used     BA2 JFK  on time
    2027-04-12  used     BA2 JFK  on time
    2027-04-19  used     BA2 JFK  on time
    2027-04-26  excused  -        closure accepted for BA1
    2027-05-03  excused  -        closure accepted for BA1

    """)
}

test "a reroute on an excuse's own day, or of the receiving date, stops it passing on"
    with scenarios {
  var series = List<Series>(), flights = List<Flight>()
  for (inbound, outbound, lands, leaves) in [
    (2, 1, "06:00", "08:00"),
    (4, 3, "11:00", "13:00"),
    (6, 5, "16:00", "18:00"),
  ] {
    series.push(landing("{inbound}", lands, weeks: 5, partner: "BA{outbound}"))
    series.push(weekly("{outbound}", leaves, weeks: 5))
    flights += landed_weekly("{inbound}", lands, [0, 1, 2])
    flights += flown_weekly("{outbound}", leaves, [0, 1, 2])
  }

  var given = closed_after_three_weeks(series, flights, ["BA1", "BA3", "BA5"])
  given.changes = [
    to_boston("BA1", day(17)),
    to_boston("BA3", day(16)),
    to_boston("BA5", day(17)),
    to_boston("BA6", day(17)),
  ]

  expect_output("", given, """
    SERIES  VERDICT  NEEDS  USED  EXCUSED  RETURNED  MISSED  FUTURE  REMARKS
    BA2     keep         0     3        2         0       0       0
    BA1     lose         1     3        0         0       2       0  2 missed with an excuse refused, 2 changed, changed for good to BA1 BOS 08:00
    BA4     lose         1     3        0         0       2       0
    BA3     lose         1     3        0         0       2       0  2 missed with an excuse refused, 2 changed, changed for good to BA3 BOS 13:00
    BA6     lose         1     3        0         0       2       0  2 changed, changed for good to BA6 BOS 16:00
    BA5     lose         1     3        0         0       2       0  2 missed with an excuse refused, 2 changed, changed for good to BA5 BOS 18:00

    """)
}
