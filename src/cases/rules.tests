// Whole seasons, run through the command: rules that differ from the defaults.
import server/scenarios
import /src/excuses { Disruption, Excuse, Policy }
import /src/hand_backs { HandBack }
import /src/main { expect_output }
import /src/samples { day, excuse, flown_weekly, hand_back, season_of, storm, weekly }

test "the rules set the threshold, the hand-back deadline and what a wrong time costs"
    with scenarios {
  series = [
    weekly("1", "08:00"),
    weekly("2", "12:00", weeks: 5, route: "BOS"),
    weekly("3", "16:00", weeks: 6, route: "EDI"),
  ]

  flights = flown_weekly("1", "09:00", [0, 1, 2, 3, 4, 5, 6])
    + flown_weekly("2", "12:00", [0, 1, 2, 3], "BOS")
    + flown_weekly("3", "16:00", [0, 1, 2, 3], "EDI")
  var given = season_of(series, flights)
  given.rules.hand_back_deadline = day(-64)
  given.rules.threshold.percent = 70
  given.rules.wrong_time.forfeits = false
  given.hand_backs = [
    HandBack { ..hand_back(4, 4, made_on: day(-64)), series: "BA2" },
    HandBack { ..hand_back(5, 5, made_on: day(-63)), series: "BA3" },
  ]

  expect_output("", given, """
    SERIES  VERDICT  NEEDS  USED  EXCUSED  RETURNED  MISSED  FUTURE  REMARKS
    BA1     keep         0     7        0         0       3       0  persistently at the wrong time
    BA2     lose         -     4        0         1       0       0  too few dates
    BA3     lose         1     4        0         0       2       0  1 returned late

    """)
}

test "the rules set which causes excuse a date, and how soon it must be claimed" with scenarios {
  var given = season_of([weekly("1", "08:00", weeks: 5)], [])
  given.as_of = day(25).start_of_day()
  given.rules.excuses = Policy { causes: [:technical], filing_days: 3 }
  given.disruptions = [
    storm(0, 0),
    Disruption { ..storm(1, 2), id: "engine", cause: :technical, to: day(15) },
  ]

  given.excuses = [
    excuse(0, 0),
    Excuse { ..excuse(1, 1), disruption: "engine", made_on: day(10) },
    Excuse { ..excuse(2, 3), disruption: "engine", made_on: day(18) },
  ]

  expect_output("--series BA1", given, """
    SERIES  VERDICT  NEEDS  USED  EXCUSED  RETURNED  MISSED  FUTURE  REMARKS
    BA1     lose         3     0        1         0       3       1  3 missed with an excuse refused

    DATE        OUTCOME  FLIGHT  REMARKS
    2027-04-05  missed   -       storm refused, as the rules don't accept its cause
    2027-04-12  excused  -       engine accepted
    2027-04-19  missed   -       engine refused, as it was claimed too late
    2027-04-26  missed   -       engine refused, as it didn't affect this date
    2027-05-03  future   -

    """)
}
