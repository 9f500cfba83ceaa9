import ./changes { Change }
import ./excuses { Disruption, Excuse }
import ./punctuality
import ./samples {
  change, excuse, storm, day, hand_back, delayed, flown, flown_weekly, landing, monday, season_of,
  summary, ten_weeks, weekly,
}

// BA1 is due at 08:00 for ten weeks, and is flown at this time in these weeks.
fn season_flown(at: Str = "08:00", weeks: [Int] = ten_weeks) -> Season {
  season_of([weekly("1", "08:00")], flown_weekly("1", at, weeks))
}

test "at the end of the season, a series is kept or lost" {
  expect summary(season_flown(weeks: [0, 1, 2, 4, 5, 6, 8, 9])) == "uuumuuumuu: keep, needs 0"
  expect summary(season_flown(weeks: [0, 1, 2, 4, 5, 6, 8])) == "uuumuuumum: lose, needs 1"
  expect summary(season_flown(weeks: [])) == "mmmmmmmmmm: lose, needs 8"
}

test "partway through, a series is told how many more flights it needs" {
  as_of = monday(4).start_of_day()
  expect summary(Season { ..season_flown(weeks: [0, 3]), as_of }) == "ummuffffff: at risk, needs 6"
  expect summary(Season { ..season_flown(weeks: [0]), as_of }) == "ummmffffff: lose, needs 7"
}

test "a date is future until its flight could no longer come" {
  due = flown("1", "08:00").time
  expect summary(Season { ..season_flown(weeks: []), as_of: due + 18h }).starts_with("ff")
  expect summary(Season { ..season_flown(weeks: []), as_of: due + 18h + 1m }).starts_with("mf")
}

test "one flight counts for only one of two series, and a spare one is reported" {
  flights = [flown("9", "08:10"), flown("9", "20:00")]
  report = assess(season_of([weekly("1", "08:00"), weekly("2", "08:30")], flights))
  expect report.standings[0].dates[0].operation
    == Operation { flight: 0, minutes_late: 10, timing: :on_time }
  expect report.standings.map(standing => standing.tally.used) == [1, 0]
  expect report.unmatched == [1]
}

test "a season that contradicts itself isn't assessed" {
  expect assess(season_flown(weeks: [0, 0])) fails :repeated_flight(0, 1)
}

test "a takeoff that's logged on both sides of a minute's edge can't keep two series" {
  var given = season_of([weekly("1", "08:00"), weekly("2", "09:00")], [])
  for takeoff in flown_weekly("1", "08:29:59") {
    flight = schedule.Flight { ..takeoff, aircraft: "GXWBA" }
    given.flights.extend([flight, delayed(flight, 2s)])
  }

  expect assess(given) fails :repeated_flight(0, 1)
}

test "a takeoff that one log cuts to 08:29 and another rounds to 08:30 can't keep two series" {
  var given =
    season_of([weekly("1", "08:00"), schedule.Series { ..weekly("6", "08:00"), airline: "AA" }], [])
  for takeoff in flown_weekly("1", "08:29") {
    flight = schedule.Flight { ..takeoff, aircraft: "GXWBA" }
    given.flights.extend([
      flight,
      schedule.Flight { ..delayed(flight, 1m), airline: "AA", number: "6" },
    ])
  }

  expect assess(given) fails :repeated_flight(0, 1)
}

test "an empty season has an empty report" {
  expect assess(season_of([], [])) == Report { standings: [], unmatched: [] }
}

test "dates that were given back early drop out, and late ones are missed" {
  given = season_flown(weeks: [0, 1, 2, 3, 4, 5])
  expect summary(Season { ..given, hand_backs: [hand_back(7, 9, made_on: day(-30))] })
    == "uuuuuumrrr: keep, needs 0"
  expect summary(Season { ..given, hand_backs: [hand_back(7, 9, made_on: day(-29))] })
    == "uuuuuummmm: lose, needs 2"
}

test "a date that was given back late is missed before it comes" {
  hand_backs = [hand_back(8, 9, made_on: day(-1))]
  expect summary(Season { ..season_flown(weeks: []), as_of: day(0).start_of_day(), hand_backs })
    == "ffffffffmm: at risk, needs 8"
}

test "a flight can't use a date that was given back" {
  hand_backs = [hand_back(0, 0, made_on: each(day(-30), day(-1)))]
  expect assess(Season { ..season_flown(weeks: [0, 1]), hand_backs }).unmatched == [0]
}

test "a hand-back leaves other series alone" {
  given = season_of([weekly("2", "09:00"), weekly("1", "08:00")], [])
  report = assess(Season { ..given, hand_backs: [hand_back(0, 9, made_on: day(-30))] })
  expect report.standings.map(standing => standing.tally.returned) == [0, 10]
  expect report.standings[1].decision == Decision { verdict: :lose, flights_needed: none }
}

test "a date is excused only if it was both claimed and disrupted" {
  given = Season { ..season_flown(weeks: [0, 1, 6, 7, 8, 9]), disruptions: [storm(3, 5)] }
  expect summary(given) == "uummmmuuuu: lose, needs 2"
  expect summary(Season { ..given, excuses: [excuse(2, 4)] }) == "uumeemuuuu: keep, needs 0"
}

test "a date counts once, however it was flown, returned and excused" {
  expect summary(Season {
    ..season_flown(weeks: [0]),
    disruptions: [storm(0, 3)],
    excuses: [excuse(0, 3), excuse(0, 3)],
    hand_backs: [hand_back(1, 1, made_on: day(-30)), hand_back(2, 2, made_on: day(13))],
  }) == "ureemmmmmm: lose, needs 5"
}

test "a closure that's still going on lowers the flights needed" {
  expect summary(Season {
    ..season_flown(weeks: [0]),
    as_of: day(3).start_of_day(),
    disruptions: [storm(1, 3)],
    excuses: [Excuse { ..excuse(1, 9), made_on: day(3) }],
  }) == "ueeeffffff: at risk, needs 4"
}

test "an excuse leaves other series alone" {
  given = season_of([weekly("2", "09:00"), weekly("1", "08:00")], [])
  report = assess(Season { ..given, disruptions: [storm(0, 9)], excuses: [excuse(0, 1)] })
  expect report.standings.map(standing => standing.tally.excused) == [0, 2]
}

test "a series that's always more than 30 minutes early or late is lost" {
  expect summary(season_flown(each("07:30", "08:30"))) == "uuuuuuuuuu: keep, needs 0"
  expect summary(season_flown(each("07:29", "08:31"))) == "uuummmmmmm: lose, needs 5"
}

test "the rules may report the wrong time at no cost" {
  var given = season_flown("10:00")
  given.rules.wrong_time = punctuality.Pattern { forfeits: false }
  expect summary(given) == "uuuuuuuuuu: keep, needs 0"
  expect assess(given).standings[0].is_persistently_mistimed
}

test "delays during an excused disruption aren't held against a series" {
  given = Season {
    ..season_flown("10:00"),
    disruptions: [storm(1, 7)],
    excuses: [excuse(1, 4), excuse(5, 7)],
  }

  expect summary(given) == "uuuuuuuuuu: keep, needs 0"
  expect not assess(given).standings[0].is_persistently_mistimed
}

test "two series that swapped numbers, and always left on time, are both kept" {
  series = [weekly("1", "08:00"), weekly("2", "10:30")]
  flights = flown_weekly("2", "08:00") + flown_weekly("1", "10:30")
  report = assess(season_of(series, flights))
  expect report.standings.map(standing => standing.decision.verdict) == [:keep, :keep]
}

test "a punctual shuttle whose numbers all moved along by one is kept" {
  series = [weekly("1", "08:00"), weekly("2", "09:00"), weekly("3", "10:00")]
  flights = flown_weekly("2", "08:00") + flown_weekly("3", "09:00") + flown_weekly("4", "10:00")
  report = assess(season_of(series, flights))
  expect report.standings.map(standing => standing.decision.verdict) == [:keep, :keep, :keep]
}

test "a punctual series whose old number went to a later flight is kept" {
  flights = flown_weekly("9", "08:00") + flown_weekly("1", "15:00")
  given = season_of([weekly("1", "08:00")], flights)
  expect summary(given) == "uuuuuuuuuu: keep, needs 0"
}

test "an excuse for dates that were flown on time anyway doesn't lose the series" {
  var given = season_flown("09:00")
  for week in [3, 4, 5, 9] { given.flights[week] = flown("1", "08:00", week) }
  expect summary(given) == "uuuuuuuuuu: keep, needs 0"
  expect summary(Season { ..given, disruptions: [storm(3, 5)], excuses: [excuse(3, 5)] })
    == "uuuuuuuuuu: keep, needs 0"
}

test "an extra flight doesn't shift a renumbered one off its time, to cover a cancellation" {
  series = [weekly("2", "10:00"), weekly("1", "08:00")]
  expect summary(season_of(series, flown_weekly("8", "10:00"))) == "uuuuuuuuuu: keep, needs 0"

  flights = flown_weekly("8", "10:00") + flown_weekly("9", "11:30")
  expect summary(season_of(series, flights)) == "uuuuuuuuuu: keep, needs 0"
  expect summary(season_of(series.reversed(), flights)) == "mmmmmmmmmm: lose, needs 8"
}

test "a series that's all excused is kept, even if it was given back late" {
  expect summary(Season {
    ..season_flown(weeks: []),
    disruptions: [storm(0, 9)],
    excuses: [excuse(0, 4), excuse(5, 9)],
    hand_backs: [hand_back(0, 9, made_on: day(-1))],
  }) == "eeeeeeeeee: keep, needs 0"
}

test "a flight that's on time for a date that was given back may use another slot" {
  given = season_of([weekly("2", "08:30"), weekly("1", "08:00")], flown_weekly("1", "08:00"))
  expect summary(given) == "mmmmmmmmmm: lose, needs 8"
  expect summary(Season { ..given, hand_backs: [hand_back(0, 9, made_on: day(-1))] })
    == "uuuuuuuuuu: keep, needs 0"
}

test "a series that's always outside its window is lost, and isn't called mistimed" {
  expect summary(season_flown("04:00")) == "mmmmmmmmmm: lose, needs 8"
  expect not assess(season_flown("04:00")).standings[0].is_persistently_mistimed
}

test "several dates may name one flight, on any route, but not a landing or another airline's" {
  series = [weekly("1", "12:00"), schedule.Series { ..weekly("1", "20:00"), id: "evening" }]
  flights = [
    flown("1", "08:00", route: "BOS"),
    schedule.Flight { ..flown("1", "08:30"), movement: :landing },
    schedule.Flight { ..flown("1", "08:30"), airline: "AA" },
  ]

  report = assess(season_of(series, flights))
  expect report.standings.map(standing => standing.dates[0].outside_window) == [
    OutsideWindow { flight: 0, minutes_late: -240 },
    OutsideWindow { flight: 0, minutes_late: -720 },
  ]
  expect report.unmatched == [0, 1, 2]
}

test "a series that's retimed halfway through, and flies punctually, is kept" {
  var given = season_flown("09:00")
  for week in 0..3 { given.flights[week] = flown("1", "08:00", week) }
  expect summary(given) == "uuuuuummmm: lose, needs 2"
  expect summary(Season { ..given, changes: [change(3, at: "09:00")] })
    == "uuuuuuuuuu: keep, needs 0"
}

test "a date is matched by its own number or route, and no longer by the series'" {
  changes = [change(5, number: "3", route: "MAD")]
  series = [weekly("1", "08:00")]
  flights = flown_weekly("1", "08:00")
  expect summary(Season { ..season_of(series, flights), changes }) == "uuuuummmmm: lose, needs 3"

  (number, route) = each(("03", "BOS"), ("9", "MAD"))
  moved = flown_weekly(number, "08:00", route: route)
  expect summary(Season { ..season_of(series, moved), changes }) == "mmmmmuuuuu: lose, needs 3"
}

test "each holder's flights count on its own dates, and on no others" {
  var given = Season {
    ..season_flown("08:00"),
    changes: [Change { ..change(3, "IB"), to: monday(5) }],
  }

  expect summary(given) == "uuummmuuuu: lose, needs 1"
  for week in 4..7 { given.flights[week].airline = "IB" }
  expect summary(given) == "uuumuumuuu: keep, needs 0"
}

test "a retimed date is future until its own window closes" {
  given = Season { ..season_flown(weeks: []), changes: [change(0, at: "20:00")] }
  due = flown("1", "20:00").time
  expect summary(Season { ..given, as_of: due + 18h }).starts_with("ff")
  expect summary(Season { ..given, as_of: due + 18h + 1m }).starts_with("mf")
}

test "a flight at a date's old time is outside its window" {
  given = Season { ..season_flown(weeks: [0]), changes: [change(0, at: "14:00")] }
  expect assess(given).standings[0].dates[0].outside_window
    == OutsideWindow { flight: 0, minutes_late: -360 }
}

test "a disruption has to affect the date's own route and airline" {
  expect summary(Season {
    ..season_flown(weeks: []),
    changes: [change(1, route: "MAD"), change(2, "IB"), change(3, route: "JFK")],
    disruptions: [Disruption { ..storm(0, 3), routes: :only(["MAD"]), airlines: :only(["IB"]) }],
    excuses: [excuse(0, 3)],
  }).starts_with("mmem")
}

test "a series that's rerouted into a closure that has already begun isn't excused" {
  expect summary(Season {
    ..season_flown(weeks: [0]),
    changes: [Change { ..change(1, route: "MAD"), made_on: day(1) }],
    disruptions: [Disruption { ..storm(0, 9), cause: :airport_closure, routes: :only(["MAD"]) }],
    excuses: [Excuse { ..excuse(1, 9), made_on: day(1) }],
  }) == "ummmmmmmmm: lose, needs 7"
}

test "a change doesn't bring back a date that was given back" {
  expect summary(Season {
    ..season_flown("09:00"),
    changes: [change(0, at: "09:00")],
    hand_backs: [hand_back(8, 8, made_on: day(-30)), hand_back(9, 9, made_on: day(-29))],
  }) == "uuuuuuuurm: keep, needs 0"
}

// BA1 is always an hour late, and IB holds and flies it in these weeks.
fn lent_to_iberia(first_week: Int, last_week: Int) -> Season {
  var given = season_flown("09:00")
  given.changes.push(Change { ..change(first_week, "IB"), to: monday(last_week) })
  for week in first_week..=last_week { given.flights[week].airline = "IB" }
  given
}

test "a new holder starts clean, and one that gets the slot back resumes its own record" {
  expect summary(lent_to_iberia(4, 9)).starts_with("uuumuuummm")
  expect summary(lent_to_iberia(2, 4)).starts_with("uuuuuummmm")
}

test "another holder's punctual flights don't clear a pattern" {
  var given = lent_to_iberia(3, 8)
  for week in 3..=8 { given.flights[week].time -= 1h }
  expect summary(given).starts_with("uuuuuuuuum")
}

test "a new number, route or time, or a transfer to the same airline, clears no pattern" {
  changes = [
    each(change(3, number: "3"), change(3, route: "MAD"), change(3, at: "10:00"), change(3, "BA")),
  ]
  expect summary(Season { ..season_flown("09:00"), changes }) == "uuummmmmmm: lose, needs 5"
}

// BA1 claims nothing. Its partner BA2 blames its second date on a storm, which lasts from the day
// before BA1's second Monday to the day after.
fn stormy_turnaround(first_day: Int = 0) -> Season {
  series = [weekly("1", "08:00", weeks: 3), landing("2", "06:00", 3, first_day, partner: "BA1")]
  date = day(first_day + 7)
  Season {
    ..season_of(series, []),
    disruptions: [Disruption { ..storm(1, 1), from: day(6), to: day(8) }],
    excuses: [Excuse { series: "BA2", disruption: "storm", from: date, to: date, made_on: date }],
  }
}

test "an excuse passes to the partner's date on that day, or the day before or after" {
  expect summary(stormy_turnaround(each(-1, 0, 1))).starts_with("mem")
}

test "an excuse doesn't pass to a route, an airline or a day that its disruption didn't affect" {
  var given = stormy_turnaround(1)
  given.series[0] = schedule.Series { ..given.series[0], airline: "IB", route: "BOS" }
  expect summary(given).starts_with("mem")

  wide = copy given.disruptions[0]
  given.disruptions[0] = each(
    Disruption { ..wide, routes: :only(["JFK"]) },
    Disruption { ..wide, airlines: :only(["BA"]) },
    Disruption { ..wide, from: day(8) },
  )
  expect assess(given).standings.map(standing => standing.tally.excused) == [0, 1]
  expect assess(given).standings[0].dates[1].rulings.is_empty()
}

test "an excuse doesn't pass to a date that was changed into its disruption" {
  var given = stormy_turnaround()
  given.series[0].route = "BOS"
  given.disruptions[0].routes = :only(["JFK"])
  rerouted = Change { ..change(1, route: "JFK"), made_on: day(5) }
  expect summary(Season { ..given, changes: [rerouted] }).starts_with("mem")
  expect summary(Season { ..given, changes: [Change { ..rerouted, made_on: day(6) }] })
    .starts_with("mmm")
}

test "an excuse doesn't pass from a date that was changed into its disruption" {
  var given = stormy_turnaround()
  given.series[1].route = "BOS"
  given.disruptions[0].routes = :only(["JFK"])
  given.changes.push(Change { ..change(1, route: "JFK"), series: "BA2", made_on: day(6) })
  expect summary(given).starts_with("mmm")
}

test "a partner's excuse only has to be in time for the date that claims it" {
  var given = stormy_turnaround(1)
  given.excuses[0].made_on = day(38)
  expect summary(given).starts_with("mem")

  given = stormy_turnaround(-1)
  given.excuses[0].made_on = day(37)
  expect summary(given).starts_with("mmm")
}

test "an excuse passes on from a date that was given back, and isn't passed back" {
  var given = stormy_turnaround()
  given.hand_backs.push(HandBack { ..hand_back(1, 1, made_on: day(-30)), series: "BA2" })
  expect summary(given).starts_with("mem")
  expect assess(given).standings[1].dates[1].rulings
    == [Ruling { disruption: "storm", finding: :accepted }]
}
