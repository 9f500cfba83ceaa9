// Whole seasons, run through the command: which flight each date is given.
import server/scenarios
import /src/main { expect_output }
import /src/samples { day, flown, flown_weekly, monday, season_of, short_season, weekly }
import /src/schedule { Series }
import /src/season { Season }

test "an extra flight leaves a punctual renumbered series kept" with scenarios {
  flights = flown_weekly("8", "10:00") + flown_weekly("9", "11:30")
  given = season_of([weekly("1", "08:00"), weekly("2", "10:00")], flights)
  expect_output("", given, """
    SERIES  VERDICT  NEEDS  USED  EXCUSED  RETURNED  MISSED  FUTURE  REMARKS
    BA1     lose         8     0        0         0      10       0
    BA2     keep         0    10        0         0       0       0

    10 flights matched no slot.

    """)
}

test "a stray flight is only held to a slot that it was on time for" with scenarios {
  given = short_season(
    [weekly("1", "09:00", weeks: 3), weekly("2", "10:00", weeks: 3)],
    [
      flown("8", "10:30:59", 0),
      flown("9", "11:30", 0),
      flown("8", "10:31", 1),
      flown("9", "11:30", 1),
      flown("8", "09:45", 2),
      flown("9", "10:50", 2),
    ],
  )
  expect_output("--series BA1", given, """
    SERIES  VERDICT  NEEDS  USED  EXCUSED  RETURNED  MISSED  FUTURE  REMARKS
    BA1     lose         1     2        0         0       1       0

    DATE        OUTCOME  FLIGHT   REMARKS
    2027-04-05  missed   -
    2027-04-12  used     BA8 JFK  91 min late
    2027-04-19  used     BA9 JFK  110 min late

    """)
}

test "a flight or a slot that's spoken for by number is matched with the rest" with scenarios {
  given = short_season(
    [weekly("1", "08:00", weeks: 2), weekly("2", "10:00", weeks: 2)],
    [
      flown("8", "10:00", 0),
      flown("2", "11:30", 0),
      flown("1", "10:00", 1),
      flown("9", "11:30", 1),
    ],
  )
  expect_output("--series BA1", given, """
    SERIES  VERDICT  NEEDS  USED  EXCUSED  RETURNED  MISSED  FUTURE  REMARKS
    BA1     keep         0     2        0         0       0       0

    DATE        OUTCOME  FLIGHT   REMARKS
    2027-04-05  used     BA8 JFK  120 min late
    2027-04-12  used     BA1 JFK  120 min late

    """)
}

test "a date waits while a late flight could end a vacancy, and free a stray for it"
    with scenarios {
  var given = short_season(
    [weekly("1", "08:00", weeks: 1), weekly("2", "10:00", weeks: 1)],
    [flown("8", "10:00"), flown("9", "11:30")],
  )
  given.as_of = flown("2", "10:00").time + 17h
  expect_output("--series BA1", given, """
    SERIES  VERDICT  NEEDS  USED  EXCUSED  RETURNED  MISSED  FUTURE  REMARKS
    BA1     at risk      1     0        0         0       0       1  1 waiting to be rematched

    DATE        OUTCOME  FLIGHT  REMARKS
    2027-04-05  future   -       may be rematched if BA2 flies

    """)
}

test "a lost series isn't saved by a flight that breaks a tie the other way" with scenarios {
  series = [
    Series { ..weekly("1", "08:00", weeks: 8, route: "BOS"), first: monday(5) },
    Series { ..weekly("2", "10:00", weeks: 6), first: monday(5) },
    weekly("3", "08:00", weeks: 8),
    Series { ..weekly("4", "12:00", weeks: 6), first: monday(5) },
  ]

  flights = flown_weekly("3", "08:00", [1, 2, 6])
    + flown_weekly("3", "08:45", [0, 3, 4, 7])
    + [flown("1", "09:00", 5), flown("9", "09:00", 5, "BOS"), flown("8", "11:00", 5)]
    + flown_weekly("1", "07:15", [6, 7], "BOS")
  var given = Season { ..season_of(series, flights), as_of: flown("1", "10:00", 7).time }
  given.rules.windows.late_minutes = 10080
  lost = """
    SERIES  VERDICT  NEEDS  USED  EXCUSED  RETURNED  MISSED  FUTURE  REMARKS
    BA3     lose         1     6        0         0       2       0  persistently at the wrong time

    DATE        OUTCOME  FLIGHT   REMARKS
    2027-04-05  used     BA3 JFK  45 min late
    2027-04-12  used     BA3 JFK  on time
    2027-04-19  used     BA3 JFK  on time
    2027-04-26  used     BA3 JFK  45 min late
    2027-05-03  used     BA3 JFK  45 min late
    2027-05-10  missed   BA1 JFK  60 min late, persistently at the wrong time
    2027-05-17  used     BA3 JFK  on time
    2027-05-24  missed   BA3 JFK  45 min late, persistently at the wrong time

    """
  flies_to_boston = each(false, true)
  if flies_to_boston {
    given.flights.push(flown("1", "11:00", 7, "BOS"))
    given.as_of += 1h
  }

  expect_output("--series BA3", given, lost)
}

test "a flight to Boston doesn't change which New York series is lost" with scenarios {
  series = [
    weekly("1", "12:00", weeks: 5, route: "BOS"),
    weekly("2", "10:00", weeks: 5),
    weekly("3", "08:00", weeks: 5),
    weekly("4", "12:00", weeks: 5),
  ]

  flights =
    series.flat_map(listed => flown_weekly(listed.number, "{listed.time}", [0, 1, 2], listed.route))

  var given = Season { ..season_of(series, flights), as_of: day(57).start_of_day() }
  given.flights += [flown("1", "09:00", 4), flown("8", "11:00", 4), flown("9", "11:00", 4, "BOS")]
  flies_to_boston = each(false, true)
  if flies_to_boston { given.flights.push(flown("1", "12:00", 4, "BOS")) }
  spare = if flies_to_boston { "\n1 flight matched no slot.\n" } else { "" }
  expect_output("", given, """
    SERIES  VERDICT  NEEDS  USED  EXCUSED  RETURNED  MISSED  FUTURE  REMARKS
    BA1     keep         0     4        0         0       1       0
    BA2     keep         0     4        0         0       1       0
    BA3     keep         0     4        0         0       1       0
    BA4     lose         1     3        0         0       2       0
    {spare}
    """)
}

test "BA10 wins each tie for a flight with BA9" with scenarios {
  series = [weekly("9", "08:00", weeks: 3), weekly("10", "10:00", weeks: 3)]
  expect_output("", short_season(series, flown_weekly("7", "09:00", [0, 1, 2])), """
    SERIES  VERDICT  NEEDS  USED  EXCUSED  RETURNED  MISSED  FUTURE  REMARKS
    BA9     lose         3     0        0         0       3       0
    BA10    keep         0     3        0         0       0       0

    """)
}

test "of two punctual flights that tie for a date, the later is left unmatched" with scenarios {
  given = short_season([weekly("1", "08:00", weeks: 1)], [flown("1", "08:10"), flown("1", "07:50")])
  report = [
    `{"standings":[{"id":"BA1","decision":{"verdict":"keep","flights_needed":0},`,
    `"tally":{"used":1,"excused":0,"returned":0,"missed":0,"future":0},`,
    `"is_persistently_mistimed":false,"dates":[`,
    `{"date":"2027-04-05","outcome":"used","holding":"held",`,
    `"operation":{"flight":1,"minutes_late":-10,"timing":"on_time"},"rulings":[]}]}],`,
    `"unmatched":[0]}`,
  ].join("")
  expect_output("--json", given, "{report}\n")
}
