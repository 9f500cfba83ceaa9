// Whole seasons, run through the command: dates that were changed into a disruption.
import json
import server/scenarios
import /src/changes { Change }
import /src/excuses { Disruption, Excuse }
import /src/main { expect_output }
import /src/retention
import /src/samples { change, closure, day, excuse, monday, season_of, storm, weekly }
import /src/schedule { Code, Series }
import /src/season { Season }

test "a date that was changed into a disruption that had begun isn't excused" with scenarios {
  given = Season {
    ..season_of([weekly("1", "08:00", weeks: 6)], []),
    changes: [
      Change { ..change(0, route: "KBP"), made_on: day(-5) },
      Change { ..change(1, route: "KBP"), made_on: day(-4) },
      Change { ..change(2, route: "KBP"), made_on: day(-5) },
      Change { ..change(2, "IB", route: "LWO"), made_on: day(5) },
      Change { ..change(3, route: "MAD"), made_on: day(5) },
      Change { ..change(4, "IB"), made_on: day(5) },
      Change { ..change(5, route: "KBP"), made_on: day(5) },
    ].map(listed => Change { ..listed, to: listed.from }),
    disruptions: [
      Disruption {
        ..storm(0, 5),
        id: "closure",
        cause: :airport_closure,
        from: day(-4),
        routes: :only(["KBP", "LWO"]),
      },
      Disruption {
        ..storm(0, 5),
        id: "strike",
        cause: :strike,
        from: day(3),
        airlines: :only(["IB"]),
      },
    ],
    excuses: [
      Excuse { ..excuse(0, 3), disruption: "closure" },
      Excuse { ..excuse(4, 4), disruption: "strike" },
      Excuse { ..excuse(5, 5), disruption: "closure", made_on: day(66) },
    ],
  }

  expect_output("--series BA1", given, """
    SERIES  VERDICT  NEEDS  USED  EXCUSED  RETURNED  MISSED  FUTURE  REMARKS
    BA1     lose         3     0        2         0       4       0  4 missed with an excuse refused, 6 changed

    DATE        OUTCOME  FLIGHT  REMARKS
    2027-04-05  excused  -       closure accepted; changed to BA1 KBP 08:00
    2027-04-12  missed   -       closure refused, as the date was changed into it; changed to BA1 KBP 08:00
    2027-04-19  excused  -       closure accepted; changed to IB1 LWO 08:00
    2027-04-26  missed   -       closure refused, as it didn't affect this route; changed to BA1 MAD 08:00
    2027-05-03  missed   -       strike refused, as the date was changed into it; changed to IB1 JFK 08:00
    2027-05-10  missed   -       closure refused, as the date was changed into it; changed to BA1 KBP 08:00

    """)
  expect json.encode(retention.assess(given))
    .contains(`"rulings":[{"disruption":"strike","finding":"changed_into_it"}]`)
}

test "a date that was changed into a closure isn't excused by its extension" with scenarios {
  given = Season {
    ..season_of([weekly("1", "08:00", weeks: 5, route: "BOS")], []),
    disruptions: [closure("closure", -4, -1, ["JFK"]), closure("extension", 0, 40, ["JFK"])],
    excuses: [Excuse { ..excuse(0, 4), disruption: "extension", made_on: day(29) }],
    changes: [Change { ..change(0, route: "JFK"), made_on: day(-2) }],
  }

  expect_output("--series BA1", given, """
    SERIES  VERDICT  NEEDS  USED  EXCUSED  RETURNED  MISSED  FUTURE  REMARKS
    BA1     lose         4     0        0         0       5       0  5 missed with an excuse refused, 5 changed, changed for good to BA1 JFK 08:00

    DATE        OUTCOME  FLIGHT  REMARKS
    2027-04-05  missed   -       extension refused, as the date was changed into it; changed to BA1 JFK 08:00
    2027-04-12  missed   -       extension refused, as the date was changed into it; changed to BA1 JFK 08:00
    2027-04-19  missed   -       extension refused, as the date was changed into it; changed to BA1 JFK 08:00
    2027-04-26  missed   -       extension refused, as the date was changed into it; changed to BA1 JFK 08:00
    2027-05-03  missed   -       extension refused, as the date was changed into it; changed to BA1 JFK 08:00

    """)
}

test "a day's gap, or another cause, airline or route, starts a closure afresh" with scenarios {
  var given = season_of([], [])
  given.disruptions = [
    closure("april", -4, 40, ["JFK", "EWR", "IAD", "ORD", "MIA"]),
    closure("JFK, second part", -14, -5, ["JFK"]),
    closure("JFK, first part", -35, -11, ["JFK"]),
    closure("EWR, a day's gap", -35, -6, ["EWR"]),
    Disruption { ..closure("IAD, another cause", -35, -5, ["IAD"]), cause: :weather },
    Disruption { ..closure("ORD, another airline", -35, -5, ["ORD"]), airlines: :only(["IB"]) },
  ]

  reroutes: List<(Code, Int)> = [
    ("JFK", -16),
    ("EWR", -16),
    ("IAD", -16),
    ("ORD", -16),
    ("MIA", -16),
    ("JFK", -36),
  ]
  for index, (route, made) in reroutes {
    listed = weekly("{index + 1}", "{(6 + 3 * index).zero_pad(2)}:00", weeks: 5, route: "BOS")
    series = listed.id
    given.series.push(listed)
    given.excuses.push(Excuse { ..excuse(0, 4), series, disruption: "april", made_on: day(29) })
    given.changes.push(Change { ..change(0, route: route), series, made_on: day(made) })
  }

  expect_output("", given, """
    SERIES  VERDICT  NEEDS  USED  EXCUSED  RETURNED  MISSED  FUTURE  REMARKS
    BA1     lose         4     0        0         0       5       0  5 missed with an excuse refused, 5 changed, changed for good to BA1 JFK 06:00
    BA2     keep         0     0        5         0       0       0  5 changed, changed for good to BA2 EWR 09:00
    BA3     keep         0     0        5         0       0       0  5 changed, changed for good to BA3 IAD 12:00
    BA4     keep         0     0        5         0       0       0  5 changed, changed for good to BA4 ORD 15:00
    BA5     keep         0     0        5         0       0       0  5 changed, changed for good to BA5 MIA 18:00
    BA6     keep         0     0        5         0       0       0  5 changed, changed for good to BA6 JFK 21:00

    """)
}

test "a date that was on a route that an extension adds was already in its way" with scenarios {
  series = [
    weekly("1", "08:00", weeks: 6, route: "EWR"),
    weekly("2", "12:00", weeks: 6, route: "BOS"),
    weekly("3", "16:00", weeks: 6, route: "BOS"),
  ].map(listed => Series { ..listed, first: monday(1) })
  given = Season {
    ..season_of(series, []),
    disruptions: [closure("closure", -4, -1, ["JFK"]), closure("extension", 0, 40, ["JFK", "EWR"])],
    excuses: series.map(listed => {
      Excuse { ..excuse(1, 5), series: listed.id, disruption: "extension", made_on: day(36) }
    }),
    changes: [
      Change { ..change(1, route: "BOS"), made_on: day(-3) },
      Change { ..change(1, route: "JFK"), made_on: day(1) },
      Change { ..change(1, route: "EWR"), series: "BA2", made_on: day(-3) },
      Change { ..change(1, route: "JFK"), series: "BA3", made_on: day(-3) },
    ],
  }

  expect_output("", given, """
    SERIES  VERDICT  NEEDS  USED  EXCUSED  RETURNED  MISSED  FUTURE  REMARKS
    BA1     keep         0     0        5         0       0       0  5 changed, changed for good to BA1 JFK 08:00
    BA2     keep         0     0        5         0       0       0  5 changed, changed for good to BA2 EWR 12:00
    BA3     lose         4     0        0         0       5       0  5 missed with an excuse refused, 5 changed, changed for good to BA3 JFK 16:00

    """)
}
