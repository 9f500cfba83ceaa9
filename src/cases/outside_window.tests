// Whole seasons, run through the command: flights that ran too early or too late for their slots.
import server/scenarios
import /src/main { expect_output }
import /src/samples {
  day, excuse, flown, flown_weekly, hand_back, season_of, short_season, storm, weekly,
}
import /src/season { Season }

test "a series that's always four hours early doesn't look unflown" with scenarios {
  given = season_of([weekly("1", "12:00")], flown_weekly("1", "08:00"))
  expect_output("", given, """
    SERIES  VERDICT  NEEDS  USED  EXCUSED  RETURNED  MISSED  FUTURE  REMARKS
    BA1     lose         8     0        0         0      10       0  10 flown outside the window

    10 flights matched no slot.

    """)
}

test "a date with no flight shows the nearest with its number, within 720 minutes" with scenarios {
  flights = [
    flown("1", "10:59:59", 0),
    flown("1", "02:00", 1),
    flown("1", "01:59:59", 2),
    flown("1", "09:00", 3),
    flown("01", "10:00", 3),
    flown("1", "11:00", 4),
    flown("1", "09:00", 4),
    flown("1", "10:00", 5),
  ]

  as_of = flown("1", "12:00", 5).time
  given = Season { ..season_of([weekly("1", "14:00", weeks: 6)], flights), as_of }
  expect_output("--series BA1", given, """
    SERIES  VERDICT  NEEDS  USED  EXCUSED  RETURNED  MISSED  FUTURE  REMARKS
    BA1     lose         4     1        0         0       4       1  4 flown outside the window

    DATE        OUTCOME  FLIGHT    REMARKS
    2027-04-05  missed   BA1 JFK   181 min early, outside the window
    2027-04-12  missed   BA1 JFK   720 min early, outside the window
    2027-04-19  missed   -
    2027-04-26  missed   BA01 JFK  240 min early, outside the window
    2027-05-03  used     BA1 JFK   180 min early
    2027-05-10  future   BA1 JFK   240 min early, outside the window

    """)
}

test "only a held date names a flight, and only an unmatched one with its number" with scenarios {
  series = [weekly("1", "12:00", weeks: 4), weekly("2", "08:00", weeks: 1)]
  flights = flown_weekly("1", "08:00", [0, 1, 2]) + [flown("7", "08:00", 3)]
  given = Season {
    ..short_season(series, flights),
    hand_backs: [hand_back(1, 1, made_on: day(-4))],
    disruptions: [storm(2, 2)],
    excuses: [excuse(2, 2)],
  }

  expect_output("--series BA1", given, """
    SERIES  VERDICT  NEEDS  USED  EXCUSED  RETURNED  MISSED  FUTURE  REMARKS
    BA1     lose         3     0        1         0       3       0  1 flown outside the window, 1 returned late

    DATE        OUTCOME  FLIGHT   REMARKS
    2027-04-05  missed   -
    2027-04-12  missed   -        returned late
    2027-04-19  excused  BA1 JFK  240 min early, outside the window; storm accepted
    2027-04-26  missed   -

    """)
}

test "--json gives a date's flight outside the window, the earlier on a tie" with scenarios {
  flights = [flown("1", "16:00"), flown("1", "08:00"), flown("1", "15:01", 1)]
  var given = short_season([weekly("1", "12:00", weeks: 3)], flights)
  given.rules.windows.late_minutes = 180
  missed = `"outcome":"missed","holding":"held","rulings":[]`
  report = `{"standings":[{"id":"BA1","decision":{"verdict":"lose","flights_needed":3},`
    + `"tally":{"used":0,"excused":0,"returned":0,"missed":3,"future":0},`
    + `"is_persistently_mistimed":false,"dates":[`
    + `{"date":"2027-04-05",`
    + missed
    + `,"outside_window":{"flight":1,"minutes_late":-240}},`
    + `{"date":"2027-04-12",`
    + missed
    + `,"outside_window":{"flight":2,"minutes_late":181}},`
    + `{"date":"2027-04-19",`
    + missed
    + `}]}],"unmatched":[0,1,2]}`
  expect_output("--json", given, "{report}\n")
}
