// Tries NOTES.md's rule 4: the flights that I'm told to fly keep my series, and a lost one can't be
// saved.
import random
import time
import ./changes { Change }
import ./excuses { Excuse }
import ./hand_backs { HandBack }
import ./matching { Windows }
import ./punctuality { Pattern }
import ./retention { Report, assess }
import ./samples {
  a_year_on, change, clock, day, delayed, excuse, flights_as_told, flown, flown_weekly, hand_back,
  monday, season_of, short_season, storm, summary, weekly,
}
import ./schedule { Code, Flight, Id, Series }
import ./season { Season }

// BA1 at 10:00 on five Mondays, which all have to be flown. It left early on the first three, so
// another flight at the wrong time would be forfeited.
fn on_notice() -> Season {
  flights = flown_weekly("1", "08:40", [0, 1, 2])
  var given = season_of([weekly("1", "10:00", weeks: 5)], flights)
  given.rules.threshold.percent = 100
  given
}

// The season at this time on the fourth Monday, with these flights added.
fn Season.at(self, clock: Str, more: [Flight] = []) -> Season {
  Season { ..self, as_of: flown("1", clock, week: 3).time, flights: @flights + more }
}

test "an early flight that's forfeited doesn't cost a date that can still be flown on time" {
  given = on_notice().at(each("09:00", "10:30:59"), [flown(each("7", "1"), "08:30", week: 3)])
  expect summary(given) == "uuuff: at risk, needs 2"
  expect summary(a_year_on(given, [
    flown("1", "10:30:59.5", week: 3),
    flown("1", "10:00", week: 4),
  ])) == "uuuuu: keep, needs 0"
  expect summary(given.at("10:31")) == "uuumf: lose, needs 2"
}

test "a date is missed once any flight for it would be forfeited" {
  expect summary(on_notice().at("10:30")) == "uuuff: at risk, needs 2"
  expect summary(on_notice().at("10:31")) == "uuumf: lose, needs 2"
  expect summary(a_year_on(on_notice(), [
    flown("1", "10:31", week: 3),
    flown("1", "10:00", week: 4),
  ])) == "uuumu: lose, needs 1"
}

test "a date waits for a late flight that would still count" {
  var given = on_notice().at("10:31")
  given.rules.wrong_time = each(Pattern { flights: 5 }, Pattern { forfeits: false })
  expect summary(given) == "uuuff: at risk, needs 2"
  expect summary(a_year_on(given, [flown("1", "12:00", week: 3), flown("1", "10:00", week: 4)]))
    == "uuuuu: keep, needs 0"
}

test "a new holder's date waits for a late flight, despite the old holder's pattern" {
  given = Season { ..on_notice().at("10:31"), changes: [change(3, "IB")] }
  expect summary(given) == "uuuff: at risk, needs 2"
  more = [flown("1", "12:00", week: 3), flown("1", "10:00", week: 4)]
  expect summary(a_year_on(given, more.map(flight => Flight { ..flight, airline: "IB" })))
    == "uuuuu: keep, needs 0"
}

// BA1 at 08:00 and BA2 at 09:00, on one Monday. The only flight so far is nearer to BA2.
fn rivals() -> Season {
  series = [weekly("1", "08:00", weeks: 1), weekly("2", "09:00", weeks: 1)]
  short_season(series, [flown("9", "08:40")])
}

test "a date isn't missed while another slot's flight could come, and free one for it" {
  last_chance = delayed(flown("2", "09:00"), 18h)
  given = Season { ..rivals(), as_of: last_chance.time - each(59m, 1s) }
  expect summary(given) == "f: at risk, needs 1"
  expect summary(a_year_on(given, [last_chance])) == "u: keep, needs 0"
  expect summary(Season { ..given, as_of: last_chance.time + 59s }) == "f: at risk, needs 1"
  expect summary(Season { ..given, as_of: last_chance.time + 1m }) == "m: lose, needs 1"
}

test "a date with no flight near it doesn't wait for other slots" {
  as_of = flown("1", "08:01").time + 18h
  expect summary(Season { ..rivals(), flights: [flown("9", "10:01")], as_of }) == "m: lose, needs 1"
}

test "a date doesn't wait for a slot whose flight was punctual, once no other could be" {
  var given = Season { ..rivals(), flights: [flown("2", "09:00")] }
  given.as_of = flown("1", "08:01").time + 18h
  expect summary(given) == "m: lose, needs 1"

  given.series[1].number = "1"
  given.flights[0].number = "1"
  expect summary(given) == "m: lose, needs 1"
}

// BA1's flight in this week is hours late. BA9 was on time for it, but BA2 needs that one.
// If BA2 flies, BA1 gets BA9, and its own flight goes to BA3.
fn with_rivals(take given: Season, week: Int) -> Season {
  for series in [weekly("2", "11:30"), weekly("3", "14:30")] {
    given.series.push(Series { ..series, first: monday(week), last: monday(week) })
  }

  given.flights.extend([flown("1", "13:45", week), flown("9", "10:00", week)])
  given
}

test "a forfeited date waits if a flight that was on time for it could be freed" {
  given = with_rivals(on_notice(), 3).at("15:00")
  expect summary(given) == "uuuff: at risk, needs 2"
  expect summary(a_year_on(given, [flown("2", "15:01", week: 3), flown("1", "10:00", week: 4)]))
    == "uuuuu: keep, needs 0"
}

test "a forfeited date waits if its pattern could yet be undone" {
  var given = on_notice()
  given.flights[2] = flown("1", "08:40", week: 3)
  given.rules.windows.late_minutes = 7 * day_minutes
  given = with_rivals(given, 2).at("10:45")
  expect summary(given) == "uuuff: at risk, needs 2"
  expect summary(a_year_on(given, [flown("2", "10:46", week: 3), flown("1", "10:00", week: 4)]))
    == "uuuuu: keep, needs 0"
  expect summary(a_year_on(given, [flown("1", "10:00", week: 4)])) == "uuumu: lose, needs 1"
}

test "a late flight may yet count, if the pattern before it could be undone" {
  var given = on_notice()
  given.flights.truncate(2)
  given.rules.windows.late_minutes = 7 * day_minutes
  given = with_rivals(given, 2).at("10:45")
  expect summary(given) == "uuuff: at risk, needs 2"

  more = [flown("2", "10:46", week: 3), flown("1", "13:00", week: 3), flown("1", "10:00", week: 4)]
  expect summary(a_year_on(given, more)) == "uuuuu: keep, needs 0"
}

test "a forfeited date doesn't wait on another holder's rematch" {
  var given = on_notice()
  given.flights = [flown("1", "08:40", week: 3)]
  given.rules.wrong_time = Pattern { flights: 1 }
  given.rules.windows.late_minutes = 7 * day_minutes
  given = with_rivals(given, 2).at("10:45")
  expect summary(given).starts_with("mmfff")

  given.changes.push(change(3, "IB"))
  given.flights[0].airline = "IB"
  expect summary(given).starts_with("mmfmf")
}

test "a pattern that no rematch could undo costs its date at once, however long the window" {
  flights = [flown("9", "10:00")] + flown_weekly("1", "08:40", [1, 2, 3, 4])
  var given = season_of([weekly("1", "10:00", weeks: 6)], flights)
  given.rules.windows.late_minutes = 7 * day_minutes
  given.as_of = flown("1", "10:31", week: 4).time
  expect summary(given) == "uuuumf: at risk, needs 1"
}

// A series of one date, at this time.
fn one_off(id: Id, number: Code, due: Moment) -> Series {
  (first, last) = (time.date(due), time.date(due))
  Series { ..weekly(number, "00:00"), id, time: time.time_of_day(due), first, last }
}

test "a date waits if a mistimed flight before it could go to a slot that stops being vacant" {
  // BA1's third flight is four days late, as BA8. It starts the pattern that forfeits the fifth.
  flights = [
    flown("1", "11:00", 0),
    flown("1", "10:00", 1),
    delayed(flown("8", "13:00", 2), 4 * 24h),
    flown("1", "10:00", 3),
    flown("1", "11:00", 4),
  ]

  var given = season_of([weekly("1", "10:00", weeks: 5)], flights)
  given.as_of = flown("1", "12:00", 4).time
  given.rules.wrong_time = Pattern { flights: 2, out_of: 3 }
  days = 6 * day_minutes
  given.rules.windows = Windows {
    early_minutes: days,
    late_minutes: days,
    renumbered_minutes: days,
  }

  // BA9 has a vacant slot. If BA2 flies, that slot isn't vacant, and takes BA8 to leave BA9 for
  // BA3.
  stray = delayed(flown("9", "14:30", 3), 24h)
  next = flown("2", "13:00", 4)
  given.flights.push(stray)
  given.series.push(one_off("vacant", "2", stray.time - 30m))
  given.series.push(one_off("BA3", "3", stray.time + 2h))
  given.series.push(one_off("BA2", "2", next.time))

  expect summary(a_year_on(given, [next])) == "uumuu: keep, needs 0"
  expect summary(a_year_on(given, [])) == "uumum: lose, needs 1"
  expect summary(given) == "uumuf: at risk, needs 1"

  // Once the vacant slot's window has closed, BA1 doesn't wait for the others.
  expect summary(Season { ..given, as_of: flown("2", "14:00", 4).time })
    == "uumuf: at risk, needs 1"
  expect summary(Season { ..given, as_of: flown("2", "14:01", 4).time }) == "uumum: lose, needs 1"
}

// This is the second exception to rule 4, in NOTES.md.
test "a used date can lose its flight to a slot that stops being vacant" {
  series = [
    weekly("1", "07:00", weeks: 1),
    weekly("2", "10:00", weeks: 1),
    weekly("3", "11:05", weeks: 1),
  ]
  evening = flown("2", "20:00")
  var given = short_season(series, [flown("8", "08:55"), flown("9", "10:30")])
  given.series.push(one_off("evening", "2", evening.time))
  given.as_of = evening.time - 1h
  expect summary(given) == "u: keep, needs 0"
  expect summary(a_year_on(given, [evening])) == "m: lose, needs 1"
}

// The first three slots tie for whether they use the 07:00 or the 07:40. No slot is vacant.
test "a used date keeps its flight when a later one joins a tie between punctual flights" {
  series = [
    Series { ..weekly("1", "10:30", weeks: 1, route: "BOS"), id: "mine" },
    one_off("A", "1", flown("1", "08:40").time),
    one_off("B", "1", flown("1", "07:50").time),
    one_off("C", "1", flown("1", "06:50").time),
  ]

  flights = [
    flown("1", "07:00", route: "BOS"),
    flown("1", "07:20"),
    flown("1", "07:40", route: "BOS"),
  ]
  given = Season { ..short_season(series, flights), as_of: flown("1", "08:00").time }
  expect summary(given) == "u: keep, needs 0"
  expect summary(a_year_on(given, [flown("1", "08:10")])) == "u: keep, needs 0"
}

// BA1 at 10:00 under a week-long window, which forfeits every mistimed flight and needs two dates.
fn strict_and_long(weeks: Int, flights: [Flight], as_of: Moment) -> Season {
  var given = Season { ..short_season([weekly("1", "10:00", weeks)], flights), as_of }
  given.rules.windows = longest_windows
  given.rules.threshold.percent = 50
  given.rules.wrong_time = Pattern { flights: 1 }
  given
}

test "a used date keeps its flight when a mistimed one with its number comes free" {
  flights = [flown("9", "10:00"), flown("1", "08:00", 1)]
  given = strict_and_long(3, flights, as_of: flown("1", "09:00", 1).time)
  expect summary(given) == "uff: at risk, needs 1"
  expect summary(a_year_on(given, [flown("1", "10:00", 2)])) == "umu: keep, needs 0"
  expect summary(a_year_on(given, [flown("1", "10:00", 1)])) == "uum: keep, needs 0"
}

// This is the second exception to rule 4, in NOTES.md.
test "under a week-long window, it can matter which of the future dates is flown" {
  flights = [flown("9", "10:00", 1), flown("9", "08:00", 2)]
  given = strict_and_long(4, flights, as_of: flown("1", "09:00", 2).time)
  expect summary(given) == "muff: at risk, needs 1"
  expect summary(a_year_on(given, [flown("1", "10:00", 3)])) == "mumu: keep, needs 0"
  expect summary(a_year_on(given, [flown("1", "10:00", 2)])) == "mmum: lose, needs 1"
}

const day_minutes = 24 * 60

// Under these, a series' dates are too far apart to compete with each other for flights.
const usual_windows: List<Windows> = [
  Windows {},
  Windows { late_minutes: 45 },
  Windows { on_time_minutes: 0, early_minutes: 30, late_minutes: 120 },
  Windows { late_minutes: 6 * day_minutes, renumbered_minutes: 6 * day_minutes },
]

const longest_windows = Windows {
  late_minutes: 7 * day_minutes,
  renumbered_minutes: 7 * day_minutes,
}

// Three Mondays on which up to four series compete for flights, which are often mistimed,
// renumbered or tied. The flights are in order of time.
fn busy_season(edit rng: random.Rng, windows: [Windows]) -> Season {
  var given = short_season([], [])
  given.rules.windows = windows[rng.below(windows.size)]
  given.rules.threshold.percent = rng.between(30, 100)
  given.rules.wrong_time = Pattern { flights: rng.between(1, 3), out_of: 3 }
  for number in 1..=rng.between(1, 4) {
    series = weekly("{number}", "08:00", weeks: 3)
    given.series.push(Series { ..series, time: series.time.plus(rng.below(8) * 30m) })
  }

  given.disruptions.push(storm(0, 2))
  for week in 0..3 {
    if rng.chance(0.1) {
      given.excuses.push(Excuse { ..excuse(week, week), made_on: day(-1) })
    }

    if week > 0 and rng.chance(0.1) {
      given.hand_backs.push(hand_back(week, week, made_on: day(rng.between(-30, -29))))
    }

    for number in 1..=6 {
      for half_hour in rng.sample(List.filled_by(14, index => index), rng.below(5) / 2) {
        route: Code = if rng.chance(0.1) { "BOS" } else { "JFK" }
        given.flights.push(delayed(flown("{number}", "07:00", week, route), half_hour * 30m))
      }
    }
  }

  given.flights.sort_by(flight => flight.time)
  given
}

// The same, with some dates retimed, renumbered, rerouted or held by IB, which has some flights.
fn changing_season(edit rng: random.Rng, windows: [Windows]) -> Season {
  var given = busy_season(edit rng, windows)
  for index, series in given.series {
    for week in 0..3 {
      if rng.chance(0.4) { continue }
      var drawn = Change {
        ..change(week, if rng.chance(0.3) { "IB" } else { "BA" }),
        series: series.id,
      }

      if rng.chance(0.5) { drawn.to = monday(week) }
      if rng.chance(0.5) { drawn.time = clock("08:00").plus(rng.below(8) * 30m) }
      if rng.chance(0.3) { drawn.number = "{index + 5}" }
      if rng.chance(0.1) { drawn.route = "BOS" }
      given.changes.push(drawn)
    }
  }

  for edit flight in given.flights {
    if rng.chance(0.3) { flight.airline = "IB" }
  }

  given
}

// The season as it stood at an earlier time.
fn Season.until(self, as_of: Moment) -> Season {
  Season { ..self, as_of, flights: @flights.filter(flight => flight.time <= as_of) }
}

// Gives back each date that has a twin, since the season would otherwise be refused.
fn without_twins(take given: Season) -> Season {
  _ = assess(given) catch :twin(record, _, date) {
    series = given.series[record.index].id
    given.hand_backs.push(HandBack { series, from: date, to: date, made_on: day(-30) })
    return without_twins(given)
  }

  given
}

fn expect_nothing_saved(report: Report, later: Report) {
  for index, standing in report.standings {
    later_standing = later.standings[index]
    expect standing.decision.verdict != :lose or later_standing.decision.verdict != :keep
    for week, date in standing.dates {
      expect date.outcome != :missed or later_standing.dates[week].outcome != :used
    }
  }
}

fn expect_nothing_ever_saved(given: Season) {
  reports = given.flights.map(flight => assess(given.until(flight.time - 1s))) + [assess(given)]
  for at, report in reports {
    for later in reports[at + 1..] { expect_nothing_saved(report, later) }
  }
}

test "no flight saves a missed date or a lost series, whenever they're assessed" (seed: u64) {
  var rng = random.new(seed)
  var given = busy_season(edit rng, usual_windows + [longest_windows])
  if rng.chance(0.3) { given.series[0].number = "2" }
  expect_nothing_ever_saved(without_twins(given))
}

test "no flight saves a missed date or a lost series when the series change their terms" (
  seed: u64,
) {
  var rng = random.new(seed)
  var given = changing_season(edit rng, usual_windows + [longest_windows])
  if rng.chance(0.3) { given.series[0].number = "2" }
  expect_nothing_ever_saved(without_twins(given))
}

// BA1's two Mondays, just after the second was flown late. In the week between, slots that share
// their numbers compete with the first for stray flights, under windows that are days long.
fn crowded_week(edit rng: random.Rng) -> Season {
  start = flown("1", "00:00").time
  late = delayed(flown("1", "01:00", week: 1), 24h)
  var given = Season { ..short_season([weekly("1", "00:00", weeks: 2)], [late]), as_of: late.time }
  given.rules.threshold.percent = rng.between(30, 100)
  given.rules.wrong_time = Pattern { flights: 2, out_of: 2 }
  given.rules.windows = Windows {
    on_time_minutes: day_minutes,
    early_minutes: 4 * day_minutes,
    late_minutes: 7 * day_minutes,
    renumbered_minutes: 4 * day_minutes,
  }

  given.series.push(one_off("next", "2", late.time + 1h))
  for id in 0..3 {
    given.series.push(one_off("{id}", "{rng.between(2, 3)}", start + rng.between(96, 192) * 1h))
  }

  for number in 7..=rng.between(8, 9) {
    given.flights.push(delayed(flown("{number}", "00:00"), rng.between(48, 168) * 1h))
  }

  given
}

test "no flight saves a missed date or a lost series by rematching a week of other slots" (
  seed: u64,
) {
  var rng = random.new(seed)
  for _ in 0..20 {
    given = without_twins(crowded_week(edit rng))
    for number in ["2", "3", "9"] {
      next = Flight { ..flown(number, "00:00"), time: given.as_of + 1h }
      expect_nothing_saved(assess(given), assess(a_year_on(given, [next])))
    }
  }
}

fn expect_needs_are_exact(whole: Season, edit rng: random.Rng) {
  for _ in 0..10 {
    wait = rng.below(32) * 15m + if rng.chance(0.2) { 18h } else { 0s }
    given = whole.until(flown("1", "07:00:30", week: rng.below(3)).time + wait)
    for index, standing in assess(given).standings {
      needed = standing.decision.flights_needed else panic("no series is too short")
      flights = flights_as_told(given, index, needed)
      verdict = assess(a_year_on(given, flights)).standings[index].decision.verdict
      expect (verdict == :keep) == (flights.size == needed)
      if needed > 0 {
        fewer = flights.first_items(needed - 1)
        expect assess(a_year_on(given, fewer)).standings[index].decision.verdict == :lose
      }
    }
  }
}

test "at any time, the flights needed save a series, and one fewer doesn't" (seed: u64) {
  var rng = random.new(seed)
  whole = busy_season(edit rng, usual_windows)
  expect_needs_are_exact(whole, edit rng)
}

test "the flights needed are exact when the series change their terms" (seed: u64) {
  var rng = random.new(seed)
  whole = changing_season(edit rng, usual_windows)
  expect_needs_are_exact(whole, edit rng)
}
