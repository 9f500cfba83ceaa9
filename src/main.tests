// These tests run the real main on a simulated machine.
import tasks
import time { Date }
import server/scenarios { CommandResult, run_command, start_command }
import ./changes { Change }
import ./excuses { Disruption, Excuse }
import ./hand_backs { HandBack }
import ./samples {
  change, day, delayed, excuse, flown, flown_weekly, hand_back, landed_weekly, landing, monday,
  season_of, short_season, storm, weekly,
}
import ./schedule { Code, Flight, Id, Series }
import ./verdict { Threshold }

const season_json = """
  \{
    "as_of": "2027-04-14T00:00:00Z",
    "rules": \{"hand_back_deadline": "2027-01-31", "threshold": \{"percent": 80}},
    "series": [
      \{"id": "morning", "airline": "BA", "number": "117", "movement": "takeoff", "route": "JFK",
       "time": "08:25", "first": "2027-04-05", "last": "2027-05-31"},
      \{"id": "charter", "airline": "BY", "number": "4", "movement": "landing", "route": "PMI",
       "time": "21:00", "first": "2027-04-06", "last": "2027-04-06"}
    ],
    "flights": [
      \{"airline": "BA", "number": "9117", "movement": "takeoff", "route": "JFK",
       "time": "2027-04-05T09:35:00+01:00", "aircraft": "GXWBA"},
      \{"airline": "AF", "number": "1", "movement": "landing", "route": "CDG",
       "time": "2027-04-05T10:00:00Z"}
    ],
    "hand_backs": [
      \{"series": "morning", "from": "2027-05-03", "to": "2027-05-03", "made_on": "2027-01-31"},
      \{"series": "morning", "from": "2027-05-10", "to": "2027-05-10", "made_on": "2027-03-01"}
    ],
    "disruptions": [
      \{"id": "storm", "cause": "weather", "from": "2027-04-06", "to": "2027-04-12",
       "routes": \{"only": ["JFK"]}, "airlines": "all"}
    ],
    "excuses": [
      \{"series": "morning", "disruption": "storm", "from": "2027-04-12", "to": "2027-04-12",
       "made_on": "2027-04-13"},
      \{"series": "charter", "disruption": "storm", "from": "2027-04-06", "to": "2027-04-06",
       "made_on": "2027-04-13"}
    ]
  }
  """

const overview = """
  SERIES   VERDICT  NEEDS  USED  EXCUSED  RETURNED  MISSED  FUTURE  REMARKS
  morning  at risk      5     1        1         1       1       5  1 returned late
  charter  lose         -     0        0         0       1       0  too few dates, 1 missed with an excuse refused

  1 flight matched no slot.

  """

fn with_tool(scene: fn()) {
  scenarios.run(main, autostart: false, files: [("season.json", season_json)], scene)
}

test "a season comes from a file or from standard input" with scenarios {
  with_tool(() => {
    expect run_command("season.json") == CommandResult { stdout: overview }
    expect run_command("", input: season_json) == CommandResult { stdout: overview }
  })
}

test "--series explains each date" with scenarios {
  details = """
    SERIES   VERDICT  NEEDS  USED  EXCUSED  RETURNED  MISSED  FUTURE  REMARKS
    morning  at risk      5     1        1         1       1       5  1 returned late

    DATE        OUTCOME   FLIGHT      REMARKS
    2027-04-05  used      BA9117 JFK  on time
    2027-04-12  excused   -           storm accepted
    2027-04-19  future    -
    2027-04-26  future    -
    2027-05-03  returned  -
    2027-05-10  missed    -           returned late
    2027-05-17  future    -
    2027-05-24  future    -
    2027-05-31  future    -

    """
  with_tool(() => {
    expect run_command("season.json --series morning") == CommandResult { stdout: details }
    expect run_command("season.json --series charter").stdout
      .ends_with("2027-04-06  missed   -       storm refused, as it didn't affect this route\n")
    expect run_command("season.json --series noon")
      == CommandResult { exit_code: 2, stderr: "slots: there's no series \"noon\"\n" }
  })
}

test "the wrong time is remarked on, for the series and for the date" with scenarios {
  strict = season_json
    .replace(`"threshold"`, `"wrong_time": {"flights": 1}, "threshold"`)
    .replace("09:35:00+01:00", "07:40:00Z")
  with_tool(() => {
    output = run_command("--series morning", input: strict).stdout
    expect output.contains("5  persistently at the wrong time, 1 returned late\n")
    expect output.contains("missed    BA9117 JFK  45 min early, persistently at the wrong time\n")
  })
}

test "a date that may be rematched says which series it's waiting on" with scenarios {
  series = [weekly("1", "08:00", weeks: 1), weekly("2", "09:00", weeks: 1)]
  as_of = flown("1", "08:30").time + 18h
  input = json.encode(Season { ..season_of(series, [flown("9", "09:40")]), as_of })
  with_tool(() => {
    waiting = run_command("--series BA1", input: input).stdout
    expect waiting.contains("1  too few dates, 1 waiting to be rematched\n")
    expect waiting.ends_with("2027-04-05  future   -       may be rematched if BA2 flies\n")
    expect run_command("--series BA2", input: input).stdout.ends_with("BA9 JFK  40 min late\n")
  })
}

fn expect_output(args: Str, given: Season, stdout: Str) {
  with_tool(() => {
    expect run_command(args, input: json.encode(given)) == CommandResult { stdout }
  })
}

fn expect_refusal(input: Str, message: Str) {
  with_tool(() => {
    expect run_command("", input: input)
      == CommandResult { exit_code: 1, stderr: "slots: {message}\n" }
  })
}

test "an extra flight leaves a punctual renumbered series kept" with scenarios {
  flights = flown_weekly("8", "10:00") + flown_weekly("9", "11:30")
  given = season_of([weekly("1", "08:00"), weekly("2", "10:00")], flights)
  expect_output("", given, """
    SERIES  VERDICT  NEEDS  USED  EXCUSED  RETURNED  MISSED  FUTURE  REMARKS
    BA1     lose         8     0        0         0      10       0
    BA2     keep         0    10        0         0       0       0

    10 flights matched no slot.

    """)
}

test "a stray flight is only held to a slot that it was on time for" with scenarios {
  given = short_season(
    [weekly("1", "09:00", weeks: 3), weekly("2", "10:00", weeks: 3)],
    [
      flown("8", "10:30:59", 0),
      flown("9", "11:30", 0),
      flown("8", "10:31", 1),
      flown("9", "11:30", 1),
      flown("8", "09:45", 2),
      flown("9", "10:50", 2),
    ],
  )
  expect_output("--series BA1", given, """
    SERIES  VERDICT  NEEDS  USED  EXCUSED  RETURNED  MISSED  FUTURE  REMARKS
    BA1     lose         1     2        0         0       1       0

    DATE        OUTCOME  FLIGHT   REMARKS
    2027-04-05  missed   -
    2027-04-12  used     BA8 JFK  91 min late
    2027-04-19  used     BA9 JFK  110 min late

    """)
}

test "a flight or a slot that's spoken for by number is matched with the rest" with scenarios {
  given = short_season(
    [weekly("1", "08:00", weeks: 2), weekly("2", "10:00", weeks: 2)],
    [
      flown("8", "10:00", 0),
      flown("2", "11:30", 0),
      flown("1", "10:00", 1),
      flown("9", "11:30", 1),
    ],
  )
  expect_output("--series BA1", given, """
    SERIES  VERDICT  NEEDS  USED  EXCUSED  RETURNED  MISSED  FUTURE  REMARKS
    BA1     keep         0     2        0         0       0       0

    DATE        OUTCOME  FLIGHT   REMARKS
    2027-04-05  used     BA8 JFK  120 min late
    2027-04-12  used     BA1 JFK  120 min late

    """)
}

test "a date waits while a late flight could end a vacancy, and free a stray for it"
    with scenarios {
  var given = short_season(
    [weekly("1", "08:00", weeks: 1), weekly("2", "10:00", weeks: 1)],
    [flown("8", "10:00"), flown("9", "11:30")],
  )
  given.as_of = flown("2", "10:00").time + 17h
  expect_output("--series BA1", given, """
    SERIES  VERDICT  NEEDS  USED  EXCUSED  RETURNED  MISSED  FUTURE  REMARKS
    BA1     at risk      1     0        0         0       0       1  1 waiting to be rematched

    DATE        OUTCOME  FLIGHT  REMARKS
    2027-04-05  future   -       may be rematched if BA2 flies

    """)
}

test "a series that's always four hours early doesn't look unflown" with scenarios {
  given = season_of([weekly("1", "12:00")], flown_weekly("1", "08:00"))
  expect_output("", given, """
    SERIES  VERDICT  NEEDS  USED  EXCUSED  RETURNED  MISSED  FUTURE  REMARKS
    BA1     lose         8     0        0         0      10       0  10 flown outside the window

    10 flights matched no slot.

    """)
}

test "a date with no flight shows the nearest with its number, within 720 minutes" with scenarios {
  flights = [
    flown("1", "10:59:59", 0),
    flown("1", "02:00", 1),
    flown("1", "01:59:59", 2),
    flown("1", "09:00", 3),
    flown("01", "10:00", 3),
    flown("1", "11:00", 4),
    flown("1", "09:00", 4),
    flown("1", "10:00", 5),
  ]

  as_of = flown("1", "12:00", 5).time
  given = Season { ..season_of([weekly("1", "14:00", weeks: 6)], flights), as_of }
  expect_output("--series BA1", given, """
    SERIES  VERDICT  NEEDS  USED  EXCUSED  RETURNED  MISSED  FUTURE  REMARKS
    BA1     lose         4     1        0         0       4       1  4 flown outside the window

    DATE        OUTCOME  FLIGHT    REMARKS
    2027-04-05  missed   BA1 JFK   181 min early, outside the window
    2027-04-12  missed   BA1 JFK   720 min early, outside the window
    2027-04-19  missed   -
    2027-04-26  missed   BA01 JFK  240 min early, outside the window
    2027-05-03  used     BA1 JFK   180 min early
    2027-05-10  future   BA1 JFK   240 min early, outside the window

    """)
}

test "it has to be held, and the flight has to be unmatched and have its number" with scenarios {
  series = [weekly("1", "12:00", weeks: 4), weekly("2", "08:00", weeks: 1)]
  flights = flown_weekly("1", "08:00", [0, 1, 2]) + [flown("7", "08:00", 3)]
  given = Season {
    ..short_season(series, flights),
    hand_backs: [hand_back(1, 1, made_on: day(-4))],
    disruptions: [storm(2, 2)],
    excuses: [excuse(2, 2)],
  }

  expect_output("--series BA1", given, """
    SERIES  VERDICT  NEEDS  USED  EXCUSED  RETURNED  MISSED  FUTURE  REMARKS
    BA1     lose         3     0        1         0       3       0  1 flown outside the window, 1 returned late

    DATE        OUTCOME  FLIGHT   REMARKS
    2027-04-05  missed   -
    2027-04-12  missed   -        returned late
    2027-04-19  excused  BA1 JFK  240 min early, outside the window; storm accepted
    2027-04-26  missed   -

    """)
}

test "--json ends such a date with its flight, which is the earlier on a tie" with scenarios {
  flights = [flown("1", "16:00"), flown("1", "08:00"), flown("1", "15:01", 1)]
  var given = short_season([weekly("1", "12:00", weeks: 3)], flights)
  given.rules.windows.late_minutes = 180
  missed = `"outcome":"missed","holding":"held","rulings":[]`
  report = `{"standings":[{"id":"BA1","decision":{"verdict":"lose","flights_needed":3},`
    + `"tally":{"used":0,"excused":0,"returned":0,"missed":3,"future":0},`
    + `"is_persistently_mistimed":false,"dates":[`
    + `{"date":"2027-04-05",`
    + missed
    + `,"outside_window":{"flight":1,"minutes_late":-240}},`
    + `{"date":"2027-04-12",`
    + missed
    + `,"outside_window":{"flight":2,"minutes_late":181}},`
    + `{"date":"2027-04-19",`
    + missed
    + `}]}],"unmatched":[0,1,2]}`
  expect_output("--json", given, "{report}\n")
}

test "retimed and swapped series that fly punctually are kept" with scenarios {
  air_france = Series { ..weekly("5", "18:00", route: "CDG"), id: "AF5", airline: "AF" }
  var given = season_of(
    [
      weekly("1", "08:00"),
      weekly("2", "12:00", route: "EDI"),
      air_france,
      weekly("4", "15:00", route: "BOS"),
    ],
    [],
  )
  given.changes = [
    change(3, at: "09:00"),
    Change { ..change(4, at: "18:00"), series: "BA2", to: monday(8) },
    Change { ..change(4, at: "12:00"), series: "AF5", to: monday(8) },
    Change { ..change(5, number: "004"), series: "BA4" },
  ].map(listed => Change { ..listed, made_on: day(15) })
  for week in 0..10 {
    is_swapped = 4 <= week <= 8
    given.flights.extend([
      flown("1", if week < 3 { "08:00" } else { "09:00" }, week),
      flown("2", if is_swapped { "18:00" } else { "12:00" }, week, "EDI"),
      Flight {
        ..flown("5", if is_swapped { "12:00" } else { "18:00" }, week, "CDG"),
        airline: "AF",
      },
      flown("4", "15:00", week, "BOS"),
    ])
  }

  expect_output("", given, """
    SERIES  VERDICT  NEEDS  USED  EXCUSED  RETURNED  MISSED  FUTURE  REMARKS
    BA1     keep         0    10        0         0       0       0  7 changed, changed for good to BA1 JFK 09:00
    BA2     keep         0    10        0         0       0       0  5 changed
    AF5     keep         0    10        0         0       0       0  5 changed
    BA4     keep         0    10        0         0       0       0

    """)
}

test "a backdated retime puts no past date right, and clears no pattern" with scenarios {
  flights = List.filled_by(10, week => flown("1", if week == 6 { "10:00" } else { "09:00" }, week))
  changes = [Change { ..change(0, at: "09:00"), made_on: monday(5) }]
  given = Season { ..season_of([weekly("1", "08:00")], flights), changes }
  expect_output("--series BA1", given, """
    SERIES  VERDICT  NEEDS  USED  EXCUSED  RETURNED  MISSED  FUTURE  REMARKS
    BA1     lose         2     6        0         0       4       0  persistently at the wrong time, 4 changed, changed for good to BA1 JFK 09:00

    DATE        OUTCOME  FLIGHT   REMARKS
    2027-04-05  used     BA1 JFK  60 min late
    2027-04-12  used     BA1 JFK  60 min late
    2027-04-19  used     BA1 JFK  60 min late
    2027-04-26  missed   BA1 JFK  60 min late, persistently at the wrong time
    2027-05-03  missed   BA1 JFK  60 min late, persistently at the wrong time
    2027-05-10  missed   BA1 JFK  60 min late, persistently at the wrong time
    2027-05-17  missed   BA1 JFK  60 min late, persistently at the wrong time; changed to BA1 JFK 09:00
    2027-05-24  used     BA1 JFK  on time; changed to BA1 JFK 09:00
    2027-05-31  used     BA1 JFK  on time; changed to BA1 JFK 09:00
    2027-06-07  used     BA1 JFK  on time; changed to BA1 JFK 09:00

    """)
}

test "a slot that's lent for a month is one series, with a record for each holder" with scenarios {
  var given = season_of([weekly("1", "08:00")], [])
  given.changes.push(Change { ..change(3, "IB", "3", "MAD"), to: monday(6), made_on: day(15) })
  for week in 0..10 {
    at = if week is 0..=3 | 7 { "09:00" } else { "08:00" }
    given.flights.push(
      if week is 3 | 4 | 6 {
        Flight { ..flown("3", at, week, "MAD"), airline: "IB" }
      } else {
        flown("1", at, week)
      }
    )
  }

  expect_output("--series BA1", given, """
    SERIES  VERDICT  NEEDS  USED  EXCUSED  RETURNED  MISSED  FUTURE  REMARKS
    BA1     keep         0     8        0         0       2       0  persistently at the wrong time, 4 changed

    DATE        OUTCOME  FLIGHT   REMARKS
    2027-04-05  used     BA1 JFK  60 min late
    2027-04-12  used     BA1 JFK  60 min late
    2027-04-19  used     BA1 JFK  60 min late
    2027-04-26  used     IB3 MAD  60 min late; changed to IB3 MAD 08:00
    2027-05-03  used     IB3 MAD  on time; changed to IB3 MAD 08:00
    2027-05-10  missed   -        changed to IB3 MAD 08:00
    2027-05-17  used     IB3 MAD  on time; changed to IB3 MAD 08:00
    2027-05-24  missed   BA1 JFK  60 min late, persistently at the wrong time
    2027-05-31  used     BA1 JFK  on time
    2027-06-07  used     BA1 JFK  on time

    """)
}

test "excuses go by each date's terms, and hand-backs outlast a transfer" with scenarios {
  flights = [
    flown("1", "08:00", 0),
    flown("1", "08:00", 1),
    flown("1", "08:00", 4, "EWR"),
    Flight { ..flown("9", "08:10", 7, "EWR"), airline: "IB" },
  ]

  given = Season {
    ..season_of([weekly("1", "08:00")], flights),
    changes: [
      Change { ..change(3, route: "EWR"), made_on: day(-4) },
      Change { ..change(6, "IB"), made_on: day(-3) },
    ],
    hand_backs: [hand_back(8, 8, made_on: day(-75)), hand_back(9, 9, made_on: day(57))],
    disruptions: [
      Disruption { ..storm(2, 3), routes: :only(["JFK"]) },
      Disruption { ..storm(5, 6), id: "strike", cause: :strike, airlines: :only(["IB"]) },
    ],
    excuses: [
      Excuse { ..excuse(2, 3), made_on: monday(4) },
      Excuse { ..excuse(5, 6), disruption: "strike", made_on: monday(7) },
    ],
  }

  expect_output("--series BA1", given, """
    SERIES  VERDICT  NEEDS  USED  EXCUSED  RETURNED  MISSED  FUTURE  REMARKS
    BA1     lose         2     4        2         1       3       0  1 returned late, 2 missed with an excuse refused, 7 changed, changed for good to IB1 EWR 08:00

    DATE        OUTCOME   FLIGHT   REMARKS
    2027-04-05  used      BA1 JFK  on time
    2027-04-12  used      BA1 JFK  on time
    2027-04-19  excused   -        storm accepted
    2027-04-26  missed    -        storm refused, as it didn't affect this route; changed to BA1 EWR 08:00
    2027-05-03  used      BA1 EWR  on time; changed to BA1 EWR 08:00
    2027-05-10  missed    -        strike refused, as it didn't affect this airline; changed to BA1 EWR 08:00
    2027-05-17  excused   -        strike accepted; changed to IB1 EWR 08:00
    2027-05-24  used      IB9 EWR  on time; changed to IB1 EWR 08:00
    2027-05-31  returned  -        changed to IB1 EWR 08:00
    2027-06-07  missed    -        returned late; changed to IB1 EWR 08:00

    """)
}

test "a date that was changed into a disruption that had begun isn't excused" with scenarios {
  given = Season {
    ..season_of([weekly("1", "08:00", weeks: 6)], []),
    changes: [
      Change { ..change(0, route: "KBP"), made_on: day(-5) },
      Change { ..change(1, route: "KBP"), made_on: day(-4) },
      Change { ..change(2, route: "KBP"), made_on: day(-5) },
      Change { ..change(2, "IB", route: "LWO"), made_on: day(5) },
      Change { ..change(3, route: "MAD"), made_on: day(5) },
      Change { ..change(4, "IB"), made_on: day(5) },
      Change { ..change(5, route: "KBP"), made_on: day(5) },
    ].map(listed => Change { ..listed, to: listed.from }),
    disruptions: [
      Disruption {
        ..storm(0, 5),
        id: "closure",
        cause: :airport_closure,
        from: day(-4),
        routes: :only(["KBP", "LWO"]),
      },
      Disruption {
        ..storm(0, 5),
        id: "strike",
        cause: :strike,
        from: day(3),
        airlines: :only(["IB"]),
      },
    ],
    excuses: [
      Excuse { ..excuse(0, 3), disruption: "closure" },
      Excuse { ..excuse(4, 4), disruption: "strike" },
      Excuse { ..excuse(5, 5), disruption: "closure", made_on: day(66) },
    ],
  }

  expect_output("--series BA1", given, """
    SERIES  VERDICT  NEEDS  USED  EXCUSED  RETURNED  MISSED  FUTURE  REMARKS
    BA1     lose         3     0        2         0       4       0  4 missed with an excuse refused, 6 changed

    DATE        OUTCOME  FLIGHT  REMARKS
    2027-04-05  excused  -       closure accepted; changed to BA1 KBP 08:00
    2027-04-12  missed   -       closure refused, as the date was changed into it; changed to BA1 KBP 08:00
    2027-04-19  excused  -       closure accepted; changed to IB1 LWO 08:00
    2027-04-26  missed   -       closure refused, as it didn't affect this route; changed to BA1 MAD 08:00
    2027-05-03  missed   -       strike refused, as the date was changed into it; changed to IB1 JFK 08:00
    2027-05-10  missed   -       closure refused, as the date was changed into it; changed to BA1 KBP 08:00

    """)
  expect json.encode(retention.assess(given))
    .contains(`"rulings":[{"disruption":"strike","finding":"changed_into_it"}]`)
}

// These airports are closed from one day to another.
fn closure(id: Id, from: Int, to: Int, routes: [Code]) -> Disruption {
  Disruption {
    id,
    cause: :airport_closure,
    from: day(from),
    to: day(to),
    routes: :only(routes),
    airlines: :all,
  }
}

test "nor is one that was changed into a closure before it was extended" with scenarios {
  given = Season {
    ..season_of([weekly("1", "08:00", weeks: 5, route: "BOS")], []),
    disruptions: [closure("closure", -4, -1, ["JFK"]), closure("extension", 0, 40, ["JFK"])],
    excuses: [Excuse { ..excuse(0, 4), disruption: "extension", made_on: day(29) }],
    changes: [Change { ..change(0, route: "JFK"), made_on: day(-2) }],
  }

  expect_output("--series BA1", given, """
    SERIES  VERDICT  NEEDS  USED  EXCUSED  RETURNED  MISSED  FUTURE  REMARKS
    BA1     lose         4     0        0         0       5       0  5 missed with an excuse refused, 5 changed, changed for good to BA1 JFK 08:00

    DATE        OUTCOME  FLIGHT  REMARKS
    2027-04-05  missed   -       extension refused, as the date was changed into it; changed to BA1 JFK 08:00
    2027-04-12  missed   -       extension refused, as the date was changed into it; changed to BA1 JFK 08:00
    2027-04-19  missed   -       extension refused, as the date was changed into it; changed to BA1 JFK 08:00
    2027-04-26  missed   -       extension refused, as the date was changed into it; changed to BA1 JFK 08:00
    2027-05-03  missed   -       extension refused, as the date was changed into it; changed to BA1 JFK 08:00

    """)
}

test "a day's gap, or another cause, airline or route, starts a closure afresh" with scenarios {
  var given = season_of([], [])
  given.disruptions = [
    closure("april", -4, 40, ["JFK", "EWR", "IAD", "ORD", "MIA"]),
    closure("JFK, second part", -14, -5, ["JFK"]),
    closure("JFK, first part", -35, -11, ["JFK"]),
    closure("EWR, a day's gap", -35, -6, ["EWR"]),
    Disruption { ..closure("IAD, another cause", -35, -5, ["IAD"]), cause: :weather },
    Disruption { ..closure("ORD, another airline", -35, -5, ["ORD"]), airlines: :only(["IB"]) },
  ]

  reroutes: List<(Code, Int)> = [
    ("JFK", -16),
    ("EWR", -16),
    ("IAD", -16),
    ("ORD", -16),
    ("MIA", -16),
    ("JFK", -36),
  ]
  for index, (route, made) in reroutes {
    listed = weekly("{index + 1}", "{(6 + 3 * index).zero_pad(2)}:00", weeks: 5, route: "BOS")
    series = listed.id
    given.series.push(listed)
    given.excuses.push(Excuse { ..excuse(0, 4), series, disruption: "april", made_on: day(29) })
    given.changes.push(Change { ..change(0, route: route), series, made_on: day(made) })
  }

  expect_output("", given, """
    SERIES  VERDICT  NEEDS  USED  EXCUSED  RETURNED  MISSED  FUTURE  REMARKS
    BA1     lose         4     0        0         0       5       0  5 missed with an excuse refused, 5 changed, changed for good to BA1 JFK 06:00
    BA2     keep         0     0        5         0       0       0  5 changed, changed for good to BA2 EWR 09:00
    BA3     keep         0     0        5         0       0       0  5 changed, changed for good to BA3 IAD 12:00
    BA4     keep         0     0        5         0       0       0  5 changed, changed for good to BA4 ORD 15:00
    BA5     keep         0     0        5         0       0       0  5 changed, changed for good to BA5 MIA 18:00
    BA6     keep         0     0        5         0       0       0  5 changed, changed for good to BA6 JFK 21:00

    """)
}

test "changes that overlap are settled term by term" with scenarios {
  var given = season_of([weekly("1", "08:00", weeks: 6)], [])
  given.as_of = day(-1).start_of_day()
  given.changes = [
    Change { ..change(2, at: "09:00"), made_on: day(-3) },
    Change { ..change(1, number: "07", at: "10:00"), made_on: day(-4) },
    Change { ..change(3, at: "11:00"), to: monday(3), made_on: day(-3) },
    Change { ..change(4, number: "01", at: "08:00"), to: monday(4), made_on: day(-2) },
    Change { ..change(5, route: "EWR"), to: monday(5), made_on: day(-2) },
  ]
  expect_output("--series BA1", given, """
    SERIES  VERDICT  NEEDS  USED  EXCUSED  RETURNED  MISSED  FUTURE  REMARKS
    BA1     at risk      5     0        0         0       0       6  4 changed, changed for good to BA07 JFK 09:00

    DATE        OUTCOME  FLIGHT  REMARKS
    2027-04-05  future   -
    2027-04-12  future   -       changed to BA07 JFK 10:00
    2027-04-19  future   -       changed to BA07 JFK 09:00
    2027-04-26  future   -       changed to BA07 JFK 11:00
    2027-05-03  future   -
    2027-05-10  future   -       changed to BA07 EWR 09:00

    """)
}

test "--json ends a date with its changed terms, and a series with those for good" with scenarios {
  var given = short_season([weekly("1", "08:00", weeks: 3)], flown_weekly("1", "08:00", [0, 1]))
  given.as_of = day(15).start_of_day() + 3h
  given.rules.threshold.percent = 60
  given.changes = [
    Change { ..change(1, at: "14:00"), to: monday(1), made_on: day(1) },
    Change { ..change(2, at: "20:00"), made_on: day(1) },
  ]
  report = [
    `{"standings":[{"id":"BA1","decision":{"verdict":"at_risk","flights_needed":1},`,
    `"tally":{"used":1,"excused":0,"returned":0,"missed":1,"future":1},`,
    `"is_persistently_mistimed":false,"dates":[`,
    `{"date":"2027-04-05","outcome":"used","holding":"held",`,
    `"operation":{"flight":0,"minutes_late":0,"timing":"on_time"},"rulings":[]},`,
    `{"date":"2027-04-12","outcome":"missed","holding":"held","rulings":[],`,
    `"outside_window":{"flight":1,"minutes_late":-360},`,
    `"changed_to":{"airline":"BA","number":"1","route":"JFK","time":"14:00"}},`,
    `{"date":"2027-04-19","outcome":"future","holding":"held","rulings":[],`,
    `"changed_to":{"airline":"BA","number":"1","route":"JFK","time":"20:00"}}],`,
    `"changed_for_good":{"airline":"BA","number":"1","route":"JFK","time":"20:00"}}],`,
    `"unmatched":[1]}`,
  ].join("")
  expect_output("--json", given, "{report}\n")
}

// BA2 lands from JFK at 06:00 on Mondays, and its aircraft leaves for JFK as BA1 at 08:00.
fn turnaround(weeks: Int) -> List<Series> {
  [landing("2", "06:00", weeks), Series { ..weekly("1", "08:00", weeks), partner: "BA2" }]
}

// Both halves are flown on time in these weeks.
fn turned_around(weeks: [Int]) -> List<Flight> {
  landed_weekly("2", "06:00", weeks) + flown_weekly("1", "08:00", weeks)
}

fn at_jfk(first_week: Int, last_week: Int) -> Disruption {
  Disruption { ..storm(first_week, last_week), routes: :only(["JFK"]) }
}

test "one excuse covers both halves of a turnaround, and no other series" with scenarios {
  flights = turned_around([0, 3, 4]) + flown_weekly("3", "15:00", [0, 3, 4])
  given = Season {
    ..season_of(turnaround(5) + [weekly("3", "15:00", weeks: 5)], flights),
    disruptions: [at_jfk(1, 2)],
    excuses: [Excuse { ..excuse(1, 2), series: "BA2" }],
  }

  expect_output("", given, """
    SERIES  VERDICT  NEEDS  USED  EXCUSED  RETURNED  MISSED  FUTURE  REMARKS
    BA2     keep         0     3        2         0       0       0
    BA1     keep         0     3        2         0       0       0
    BA3     lose         1     3        0         0       2       0

    """)
}

test "a partner's accepted excuses are listed after a date's own rulings" with scenarios {
  flights = turned_around([0, 7])
  var given = Season {
    ..season_of(turnaround(8), flights + [flown("1", "10:00", 2)]),
    hand_backs: [hand_back(3, 3, made_on: day(-75))],
    disruptions: [
      at_jfk(1, 4),
      Disruption { ..at_jfk(5, 5), id: "engine", cause: :technical },
      Disruption { ..at_jfk(6, 6), id: "strike", cause: :strike },
    ],
    excuses: [
      Excuse { ..excuse(1, 4), series: "BA2", made_on: day(29) },
      Excuse { ..excuse(1, 1), made_on: day(38) },
      excuse(4, 4),
      Excuse { ..excuse(5, 5), series: "BA2", disruption: "engine" },
      Excuse { ..excuse(6, 6), disruption: "strike" },
    ],
  }

  given.series[0].partner = "BA1"
  expect_output("--series BA1", given, """
    SERIES  VERDICT  NEEDS  USED  EXCUSED  RETURNED  MISSED  FUTURE  REMARKS
    BA1     keep         0     3        3         1       1       0

    DATE        OUTCOME   FLIGHT   REMARKS
    2027-04-05  used      BA1 JFK  on time
    2027-04-12  excused   -        storm refused, as it was claimed too late; storm accepted for BA2
    2027-04-19  used      BA1 JFK  120 min late; storm accepted for BA2
    2027-04-26  returned  -        storm accepted for BA2
    2027-05-03  excused   -        storm accepted; storm accepted for BA2
    2027-05-10  missed    -
    2027-05-17  excused   -        strike accepted
    2027-05-24  used      BA1 JFK  on time

    """)
}

test "--json ends such a ruling with the series that claimed it, even overnight" with scenarios {
  tuesdays = Series { ..weekly("1", "06:00"), first: day(8), last: day(15) }
  var given = Season {
    ..season_of([landing("2", "22:00", weeks: 3, partner: "BA1"), tuesdays], []),
    disruptions: [Disruption { ..at_jfk(0, 2), to: day(15) }],
    excuses: [Excuse { ..excuse(0, 1), to: day(8), made_on: day(9) }],
  }

  given.rules.threshold = Threshold { percent: 50, min_dates: 2 }
  report = [
    `{"standings":[{"id":"BA2","decision":{"verdict":"lose","flights_needed":1},`,
    `"tally":{"used":0,"excused":1,"returned":0,"missed":2,"future":0},`,
    `"is_persistently_mistimed":false,"dates":[`,
    `{"date":"2027-04-05","outcome":"missed","holding":"held","rulings":[]},`,
    `{"date":"2027-04-12","outcome":"excused","holding":"held",`,
    `"rulings":[{"disruption":"storm","finding":"accepted","claimed_for":"BA1"}]},`,
    `{"date":"2027-04-19","outcome":"missed","holding":"held","rulings":[]}]},`,
    `{"id":"BA1","decision":{"verdict":"keep","flights_needed":0},`,
    `"tally":{"used":0,"excused":1,"returned":0,"missed":1,"future":0},`,
    `"is_persistently_mistimed":false,"dates":[`,
    `{"date":"2027-04-13","outcome":"excused","holding":"held",`,
    `"rulings":[{"disruption":"storm","finding":"accepted"}]},`,
    `{"date":"2027-04-20","outcome":"missed","holding":"held","rulings":[]}]}],"unmatched":[]}`,
  ].join("")
  expect_output("--json", given, "{report}\n")
}

test "a partner's excuse keeps a delay out of a pattern of wrong times" with scenarios {
  flights = turned_around([0, 1, 2, 3, 4]).map(flight => delayed(flight, 1h))
  given = Season {
    ..season_of(turnaround(5), flights),
    disruptions: [Disruption { ..storm(0, 1), id: "radar", cause: :air_traffic_control }],
    excuses: [Excuse { ..excuse(0, 1), series: "BA2", disruption: "radar" }],
  }

  expect_output("--series BA1", given, """
    SERIES  VERDICT  NEEDS  USED  EXCUSED  RETURNED  MISSED  FUTURE  REMARKS
    BA1     keep         0     5        0         0       0       0

    DATE        OUTCOME  FLIGHT   REMARKS
    2027-04-05  used     BA1 JFK  60 min late; radar accepted for BA2
    2027-04-12  used     BA1 JFK  60 min late; radar accepted for BA2
    2027-04-19  used     BA1 JFK  60 min late
    2027-04-26  used     BA1 JFK  60 min late
    2027-05-03  used     BA1 JFK  60 min late

    """)
}

// JFK closes on 20 April, and the next day these takeoffs claim their last two dates.
fn closed_after_three_weeks(series: [Series], flights: [Flight], claimants: [Id]) -> Season {
  Season {
    ..season_of(series, flights),
    disruptions: [closure("closure", 15, 40, ["JFK"])],
    excuses: claimants.map(id => {
      Excuse { ..excuse(3, 4), series: id, disruption: "closure", made_on: day(16) }
    }),
  }
}

fn to_boston(series: Id, made_on: Date) -> Change {
  Change { ..change(3, route: "BOS"), series, made_on }
}

test "an excuse that has passed on outlasts the partner's reroute" with scenarios {
  flights = turned_around([0, 1, 2]) + flown_weekly("1", "08:00", [3, 4], "BOS")
  given = Season {
    ..closed_after_three_weeks(turnaround(5), flights, ["BA1"]),
    changes: [to_boston("BA1", day(18))],
  }

  expect_output("--series BA2", given, """
    SERIES  VERDICT  NEEDS  USED  EXCUSED  RETURNED  MISSED  FUTURE  REMARKS
    BA2     keep         0     3        2         0       0       0

    DATE        OUTCOME  FLIGHT   REMARKS
    2027-04-05  used     BA2 JFK  on time
    2027-04-12  used     BA2 JFK  on time
    2027-04-19  used     BA2 JFK  on time
    2027-04-26  excused  -        closure accepted for BA1
    2027-05-03  excused  -        closure accepted for BA1

    """)
}

test "but not a reroute on the day that it was made, or the date's own" with scenarios {
  var series = List<Series>(), flights = List<Flight>()
  for (inbound, outbound, lands, leaves) in [
    (2, 1, "06:00", "08:00"),
    (4, 3, "11:00", "13:00"),
    (6, 5, "16:00", "18:00"),
  ] {
    series.push(landing("{inbound}", lands, weeks: 5, partner: "BA{outbound}"))
    series.push(weekly("{outbound}", leaves, weeks: 5))
    flights += landed_weekly("{inbound}", lands, [0, 1, 2])
    flights += flown_weekly("{outbound}", leaves, [0, 1, 2])
  }

  var given = closed_after_three_weeks(series, flights, ["BA1", "BA3", "BA5"])
  given.changes = [
    to_boston("BA1", day(17)),
    to_boston("BA3", day(16)),
    to_boston("BA5", day(17)),
    to_boston("BA6", day(17)),
  ]

  expect_output("", given, """
    SERIES  VERDICT  NEEDS  USED  EXCUSED  RETURNED  MISSED  FUTURE  REMARKS
    BA2     keep         0     3        2         0       0       0
    BA1     lose         1     3        0         0       2       0  2 missed with an excuse refused, 2 changed, changed for good to BA1 BOS 08:00
    BA4     lose         1     3        0         0       2       0
    BA3     lose         1     3        0         0       2       0  2 missed with an excuse refused, 2 changed, changed for good to BA3 BOS 13:00
    BA6     lose         1     3        0         0       2       0  2 changed, changed for good to BA6 BOS 16:00
    BA5     lose         1     3        0         0       2       0  2 missed with an excuse refused, 2 changed, changed for good to BA5 BOS 18:00

    """)
}

test "a lost series isn't saved by a flight that breaks a tie the other way" with scenarios {
  series = [
    Series { ..weekly("1", "08:00", weeks: 8, route: "BOS"), first: monday(5) },
    Series { ..weekly("2", "10:00", weeks: 6), first: monday(5) },
    weekly("3", "08:00", weeks: 8),
    Series { ..weekly("4", "12:00", weeks: 6), first: monday(5) },
  ]

  flights = flown_weekly("3", "08:00", [1, 2, 6])
    + flown_weekly("3", "08:45", [0, 3, 4, 7])
    + [flown("1", "09:00", 5), flown("9", "09:00", 5, "BOS"), flown("8", "11:00", 5)]
    + flown_weekly("1", "07:15", [6, 7], "BOS")
  var given = Season { ..season_of(series, flights), as_of: flown("1", "10:00", 7).time }
  given.rules.windows.late_minutes = 10080
  lost = """
    SERIES  VERDICT  NEEDS  USED  EXCUSED  RETURNED  MISSED  FUTURE  REMARKS
    BA3     lose         1     6        0         0       2       0  persistently at the wrong time

    DATE        OUTCOME  FLIGHT   REMARKS
    2027-04-05  used     BA3 JFK  45 min late
    2027-04-12  used     BA3 JFK  on time
    2027-04-19  used     BA3 JFK  on time
    2027-04-26  used     BA3 JFK  45 min late
    2027-05-03  used     BA3 JFK  45 min late
    2027-05-10  missed   BA1 JFK  60 min late, persistently at the wrong time
    2027-05-17  used     BA3 JFK  on time
    2027-05-24  missed   BA3 JFK  45 min late, persistently at the wrong time

    """
  flies_to_boston = each(false, true)
  if flies_to_boston {
    given.flights.push(flown("1", "11:00", 7, "BOS"))
    given.as_of += 1h
  }

  expect_output("--series BA3", given, lost)
}

test "a flight to Boston doesn't change which New York series is lost" with scenarios {
  series = [
    weekly("1", "12:00", weeks: 5, route: "BOS"),
    weekly("2", "10:00", weeks: 5),
    weekly("3", "08:00", weeks: 5),
    weekly("4", "12:00", weeks: 5),
  ]

  flights =
    series.flat_map(listed => flown_weekly(listed.number, "{listed.time}", [0, 1, 2], listed.route))

  var given = Season { ..season_of(series, flights), as_of: day(57).start_of_day() }
  given.flights += [flown("1", "09:00", 4), flown("8", "11:00", 4), flown("9", "11:00", 4, "BOS")]
  flies_to_boston = each(false, true)
  if flies_to_boston { given.flights.push(flown("1", "12:00", 4, "BOS")) }
  spare = if flies_to_boston { "\n1 flight matched no slot.\n" } else { "" }
  expect_output("", given, """
    SERIES  VERDICT  NEEDS  USED  EXCUSED  RETURNED  MISSED  FUTURE  REMARKS
    BA1     keep         0     4        0         0       1       0
    BA2     keep         0     4        0         0       1       0
    BA3     keep         0     4        0         0       1       0
    BA4     lose         1     3        0         0       2       0
    {spare}
    """)
}

test "--json prints the library's report" with scenarios {
  charter = `{"id":"charter","decision":{"verdict":"lose"},`
    + `"tally":{"used":0,"excused":0,"returned":0,"missed":1,"future":0},`
    + `"is_persistently_mistimed":false,"dates":[{"date":"2027-04-06","outcome":"missed",`
    + `"holding":"held","rulings":[{"disruption":"storm","finding":"other_routes"}]}]}`
  with_tool(() => {
    expect run_command("season.json --json --series charter")
      == CommandResult { stdout: "{charter}\n" }
    expect json.decode<retention.Report>(run_command("season.json --json").stdout)
      == retention.assess(json.decode<Season>(season_json))
  })
}

table Mistake     | right: Str      | wrong: Str      | message: Str {
  misspelled_rule | "percent"       | "per_cent"      | `"rules.threshold": line 3: per_cent isn't allowed here. Did you mean percent?`
  out_of_range    | "80"            | "101"           | `"rules.threshold.percent": must be 1 to 100`
  no_such_date    | "2027-05-31"    | "2027-02-30"    | `"series[0].last": must be a date, such as 2026-01-02`
  repeated_id     | "charter"       | "morning"       | "series[1] repeats the id \"morning\""
  future_flight   | "2027-04-05T10" | "2027-04-15T10" | "flights[1] is dated after as_of"
}

test "a mistake in the season is named, and nothing is decided" with scenarios {
  mistake = each(Mistake.all)
  expect_refusal(season_json.replace(mistake.right, mistake.wrong), mistake.message)
}

table BadChange | fields: Str                                | message: Str {
  no_term       | `"from": "2027-05-03", "to": "2027-05-10"` | "\"changes[1]\": must give an `airline`, a `number`, a `route` or a `time`"
  backward      | `"from": "2027-05-03", "to": "2027-05-02", "route": "BOS"` | "\"changes[1]\": `to` can't be before `from`"
  after_the_end | `"from": "2027-06-07", "time": "09:00"`    | "changes[1] includes no date of its series"
}

test "so is a mistake in a change" with scenarios {
  mistake = each(BadChange.all)
  start = `{"series": "morning", "made_on": "2027-04-10", `
  listed = start + `"from": "2027-04-26", "time": "09:00"}, ` + start + mistake.fields + "}"
  input = season_json.replace(`"excuses"`, "\"changes\": [{listed}], \"excuses\"")
  expect_refusal(input, mistake.message)
}

test "so is a second series that names the same partner" with scenarios {
  takeoffs = [weekly("1", "08:00", weeks: 5), weekly("3", "15:00", weeks: 5)]
  series =
    [landing("2", "06:00", weeks: 5)] + takeoffs.map(series => Series { ..series, partner: "BA2" })
  expect_refusal(
    json.encode(season_of(series, [])),
    `series[2] names a partner, but "BA2" is already paired with "BA1"`,
  )
}

test "so is a partner that's two days away" with scenarios {
  wednesdays = Series { ..weekly("1", "08:00"), first: day(2), last: day(30), partner: "BA2" }
  series = [landing("2", "06:00", weeks: 5), wednesdays]
  expect_refusal(
    json.encode(season_of(series, [])),
    `series[1] and its partner "BA2" have no dates within a day of each other`,
  )
}

test "so is a partner with the same movement" with scenarios {
  series = [
    Series { ..weekly("1", "08:00", weeks: 5), partner: "BA3" },
    weekly("3", "15:00", weeks: 5),
  ]
  expect_refusal(
    json.encode(season_of(series, [])),
    `series[0] has the same movement as its partner "BA3"`,
  )
}

test "so is a slot that's listed twice" with scenarios {
  series = weekly("1", "08:00", weeks: 5)
  flights = flown_weekly("1", "08:00", [0, 1, 2, 3, 4])
  given = season_of([series, Series { ..series, id: "BA1-again" }], flights)
  expect_refusal(
    json.encode(given),
    `series[1] has the same airline, number, movement and time as "BA1" on 2027-04-05`,
  )
}

test "that goes by each held date's own terms, whatever its route" with scenarios {
  series = weekly("1", "08:00", weeks: 5)
  var given = season_of([series], [])
  given.series += [
    Series { ..series, id: "landing", movement: :landing },
    Series { ..series, id: "given back" },
    Series { ..series, id: "retimed" },
    weekly("2", "08:00", weeks: 5, route: "BOS"),
  ]

  made_on = day(-35)
  given.hand_backs = [HandBack { ..hand_back(0, 4, made_on), series: "given back" }]
  given.changes = [
    Change { ..change(0, at: "14:00"), series: "retimed", made_on },
    Change { ..change(2, number: "01"), series: "BA2", to: monday(2), made_on },
  ]

  expect_refusal(
    json.encode(given),
    `series[4] has the same airline, number, movement and time as "BA1" on 2027-04-19`,
  )
}

test "a missing file exits with 2" with scenarios {
  with_tool(() => {
    expect run_command("x")
      == CommandResult { exit_code: 2, stderr: "slots: \"x\": no such file or folder\n" }
  })
}

test "damaged input is assessed or refused, with no panic or hang" (position: u16, new_byte: u8?) {
  var input = copy season_json.bytes
  index = Int(position) % input.size
  if new_byte is some(byte) { input[index] = byte } else { input.truncate(index) }
  _ = tasks.isolated(
    limits: tasks.Limits { cpu: :total(20s), memory: 1 << 30 },
    () => respond(input, Options {
      file: none,
      series: none,
      json: false,
    }).size catch Failure { exit_code: 1, .. } {
      0
    },
  )
}

test "a reader that goes away ends the tool with 141" with scenarios {
  with_tool(() => {
    process = start_command("season.json")
    process.close_output()
    expect process.wait_for_exit(1m) == 141
  })
}
