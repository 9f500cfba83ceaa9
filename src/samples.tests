// Values for tests to start from. The season begins on Monday 5 April 2027.
import time { Date, TimeOfDay }
import ./changes { Change }
import ./excuses { Disruption, Excuse }
import ./hand_backs { HandBack }
import ./retention { assess }
import ./schedule { Code, Flight, Id, Series, Slot }
import ./season { Rules, Season }
import ./timetable { Timetable }

// The date that's this many days into the season.
pub fn day(days: Int) -> Date {
  Date.of(2027, 4, 5)?.plus_days(days) else panic("tests stay near 2027")
}

pub fn monday(week: Int) -> Date { day(7 * week) }

pub fn clock(text: Str) -> TimeOfDay { TimeOfDay.parse(text) else panic("tests give real times") }

// BA's takeoffs on Mondays. The series' id is its flight number, such as BA1.
pub fn weekly(number: Code, at: Str, weeks: Int = 10, route: Code = "JFK") -> Series {
  Series {
    id: "BA{number}",
    airline: "BA",
    number,
    movement: :takeoff,
    route,
    time: clock(at),
    first: monday(0),
    last: monday(weeks - 1),
  }
}

// BA's landings, which begin this many days into the season.
pub fn landing(
  number: Code,
  at: Str,
  weeks: Int = 10,
  first_day: Int = 0,
  partner: Id? = none,
) -> Series {
  (first, last) = (day(first_day), day(first_day + 7 * (weeks - 1)))
  Series { ..weekly(number, at), movement: :landing, first, last, partner }
}

// A takeoff by BA, on the Monday of this week.
pub fn flown(number: Code, at: Str, week: Int = 0, route: Code = "JFK") -> Flight {
  Flight { airline: "BA", number, movement: :takeoff, route, time: monday(week).at(clock(at)) }
}

pub const ten_weeks: List<Int> = [0, 1, 2, 3, 4, 5, 6, 7, 8, 9]

// The same takeoff in each of these weeks.
pub fn flown_weekly(
  number: Code,
  at: Str,
  weeks: [Int] = ten_weeks,
  route: Code = "JFK",
) -> List<Flight> {
  weeks.map(week => flown(number, at, week, route))
}

pub fn landed_weekly(number: Code, at: Str, weeks: [Int]) -> List<Flight> {
  flown_weekly(number, at, weeks).map(flight => Flight { ..flight, movement: :landing })
}

pub fn delayed(flight: Flight, delay: Duration) -> Flight {
  Flight { ..flight, time: flight.time + delay }
}

// Gives back these weeks of BA1.
pub fn hand_back(first_week: Int, last_week: Int, made_on: Date) -> HandBack {
  HandBack { series: "BA1", from: monday(first_week), to: monday(last_week), made_on }
}

// Changes BA1 for good from this week. It was made the day before the season began.
pub fn change(
  week: Int,
  airline: Code? = none,
  number: Code? = none,
  route: Code? = none,
  at: Str? = none,
) -> Change {
  time = at.map(clock)
  Change { series: "BA1", from: monday(week), made_on: day(-1), airline, number, route, time }
}

// Weather that affects the whole airport, from one Monday to another.
pub fn storm(first_week: Int, last_week: Int) -> Disruption {
  Disruption {
    id: "storm",
    cause: :weather,
    from: monday(first_week),
    to: monday(last_week),
    routes: :all,
    airlines: :all,
  }
}

// These airports are closed from one day to another.
pub fn closure(id: Id, from: Int, to: Int, routes: [Code]) -> Disruption {
  Disruption {
    id,
    cause: :airport_closure,
    from: day(from),
    to: day(to),
    routes: :only(routes),
    airlines: :all,
  }
}

// Blames these weeks of BA1 on the storm, on the last of them.
pub fn excuse(first_week: Int, last_week: Int) -> Excuse {
  to = monday(last_week)
  Excuse { series: "BA1", disruption: "storm", from: monday(first_week), to, made_on: to }
}

// The season as it stands a year after it began, under the usual rules.
pub fn season_of(series: [Series], flights: [Flight]) -> Season {
  Season {
    as_of: monday(52).start_of_day(),
    rules: Rules { hand_back_deadline: day(-30) },
    series,
    flights,
  }
}

// The same, but a series of any length can be kept.
pub fn short_season(series: [Series], flights: [Flight]) -> Season {
  var given = season_of(series, flights)
  given.rules.threshold.min_dates = 1
  given
}

// The season a year on, with these flights added.
pub fn a_year_on(given: Season, more: [Flight]) -> Season {
  Season { ..given, as_of: monday(52).start_of_day(), flights: given.flights + more }
}

// Flies this many of a series' future dates on their own terms, each as soon as it's due.
pub fn flights_as_told(given: Season, index: Size, count: Size) -> List<Flight> {
  timetable = Timetable.new(given.series, given.changes)
  var flights = List<Flight>()
  for week, date in assess(given).standings[index].dates {
    if date.outcome != :future or date.waits_on is not none { continue }
    series = timetable.on(Slot { series: index, week })
    time = max(monday(week).at(series.time), given.as_of + 1s)
    flights.push(Flight {
      ..flown(series.number, "00:00", route: series.route),
      airline: series.airline,
      time,
    })
  }

  copy flights.first_items(count)
}

// The first series, with a letter for each date's outcome, as in "uumf: at risk, needs 1".
pub fn summary(season: Season) -> Text {
  standing = assess(season).standings[0]
  letters = standing.dates.map(date => copy date.outcome.name[..1]).join("")
  needs = if standing.decision.flights_needed is some(needed) {
    "needs {needed}"
  } else {
    "too short"
  }

  "{letters}: {standing.decision.verdict.label}, {needs}"
}
