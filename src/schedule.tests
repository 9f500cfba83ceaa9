import sim
import ./samples { day, delayed, flown, weekly }

const series_json = """
  \{"id": "BA117 Mon", "airline": "BA", "number": "117", "movement": "takeoff", "route": "JFK",
   "time": "08:25", "first": "2027-12-20", "last": "2028-03-06"}
  """

test "a series has a date each week, across a new year and a leap day" {
  series = json.decode<Series>(series_json)
  expect series.weeks() == 12
  expect "{series.date(0)} {series.date(2)} {series.date(11)}" == "2027-12-20 2028-01-03 2028-03-06"
  expect weekly("1", "08:00", weeks: 1).weeks() == 1
}

test "a series has to end on its own weekday, and not before it begins" {
  last = each("2028-03-07", "2027-12-13")
  expect json.decode<Series>(series_json.replace("2028-03-06", last)) fails json.Error { .. }
}

test "a code has one spelling" {
  code = each(`"ba"`, `"BA "`, `""`)
  expect json.decode<Series>(series_json.replace(`"BA"`, code)) fails json.Error {
    path: "airline",
    ..,
  }
}

test "lateness is in whole minutes, and can cross midnight" {
  series = weekly("1", "23:30")
  expect flown("1", "23:30:59").minutes_late(series, 0) == 0
  expect flown("1", "23:29:59").minutes_late(series, 0) == -1
  expect delayed(flown("1", "23:30", week: 3), 2h).minutes_late(series, 3) == 120
}

test "a slot is due at its own date and time" (series: Series) {
  week = Sim.below(series.weeks())
  expect series.due(week) == minute_of(series.date(week).at(series.time))
}

test "leading zeros don't change a flight number, but other digits and letters do" {
  expect flown("117", "08:00").has_number_of(weekly("0117", "08:00"))
  expect not flown(each("1170", "117D", "17"), "08:00").has_number_of(weekly("0117", "08:00"))
}

test "a date goes with the series' date on that day, or the day before or after" {
  series = weekly("1", "08:00", weeks: 2)
  weeks = List.filled_by(24, days => series.week_with(day(days - 8)).map(week => "{week}") else "-")
  expect weeks.join("") == "-------000----111-------"
}
