// Tries whole seasons against a plain reading of the README's rules.
import random
import time
import ./changes { Change }
import ./excuses { Disruption, Excuse }
import ./hand_backs { HandBack }
import ./punctuality { Pattern }
import ./retention { Outcome, assess }
import ./samples {
  a_year_on, change, day, delayed, excuse, flights_as_told, flown, hand_back, monday, season_of,
  storm, weekly,
}
import ./schedule { Code, Flight, Series }
import ./season { Season }

table Flying      | number: Code | minutes_late: Int | is_matched: Bool {
  punctual        | "1"          | 30                | true
  late            | "1"          | 31                | true
  overnight       | "1"          | 1080              | true
  early           | "1"          | -180              | true
  renumbered      | "9"          | -5                | true
  renumbered_late | "9"          | 120               | true
  unrelated       | "9"          | 121               | false
}

type GivenBack = early | late
type Blamed = storm | other_route | other_route_earlier | day_before | own_fault

// A week's terms. Its flight follows them, even if the change was made too late to apply.
table Changed          | airline: Code | route: Code | at: Str | is_in_time: Bool {
  retimed              | "BA"          | "JFK"       | "15:00" | true
  rerouted             | "BA"          | "BOS"       | "08:00" | true
  transferred          | "IB"          | "JFK"       | "08:00" | true
  transferred_too_late | "IB"          | "JFK"       | "08:00" | false
}

// What happened in one week of BA1.
data Week { flying: Flying?, given_back: GivenBack?, blamed: Blamed?, changed: Changed? = none }
type Weeks = List<Week> where 1 <= it.size <= 20

// The season as it stands just before the week `now`.
fn season_from(weeks: [Week], now: Int) -> Season {
  var given = season_of([weekly("1", "08:00", weeks: weeks.size)], [])
  given.as_of = monday(now).start_of_day()
  for index, week in weeks {
    (series, from, to) = ("BA1", monday(index), monday(index))
    var due = flown("1", "08:00", index)
    if week.changed is some(changed) and index <= now {
      made_on = if changed.is_in_time { day(7 * index - 1) } else { from }
      listed = change(index, changed.airline, route: changed.route, at: changed.at)
      given.changes.push(Change { ..listed, to, made_on })
      due = Flight { ..flown("1", changed.at, index, changed.route), airline: changed.airline }
    }

    if index < now and week.flying is some(flying) {
      given.flights.push(delayed(Flight { ..due, number: flying.number }, flying.minutes_late * 1m))
    }

    if week.given_back is some(given_back) {
      made_on = if given_back == :early { day(-30) } else { day(-29) }
      given.hand_backs.push(HandBack { series, from, to, made_on })
    }

    if week.blamed is some(blamed) {
      sound = Disruption { ..storm(index, index), id: "week {index}" }
      given.excuses.push(Excuse { series, disruption: sound.id, from, to, made_on: day(0) })
      given.disruptions.push(match blamed {
        :storm => sound
        :other_route => Disruption { ..sound, routes: :only(["BOS"]) }
        // It begins on the day that this week's change is made.
        :other_route_earlier => Disruption {
          ..sound,
          from: day(7 * index - 1),
          routes: :only(["BOS"]),
        }
        :day_before => Disruption { ..sound, from: day(7 * index - 1), to: day(7 * index - 1) }
        :own_fault => Disruption { ..sound, cause: :crew_shortage }
      })
    }
  }

  given
}

fn expected_outcomes(weeks: [Week], now: Int) -> List<Outcome> {
  var outcomes = List<Outcome>(), british = List<Bool>(), iberian = List<Bool>()
  for index, week in weeks {
    edit mistimed = if week.changed == :transferred { iberian } else { british }
    is_to_boston = week.changed == :rerouted and index <= now
    is_excused = week.blamed == :storm or (week.blamed == :other_route and is_to_boston)
    var outcome: Outcome = if is_excused { :excused } else { :missed }
    if week.given_back == :early {
      outcome = :returned
    } else if week.given_back is none and index >= now {
      if not is_excused { outcome = :future }
    } else if week.given_back is none
        and week.flying is some(flying)
        and flying.is_matched
        and week.changed != :transferred_too_late {
      is_off = flying.minutes_late.abs() > 30
      is_persistent = is_off and mistimed.last_items(5).count(was => was) >= 3
      if is_excused or not is_persistent { outcome = :used }
      if not (is_excused and is_off) { mistimed.push(is_off) }
    }

    outcomes.push(outcome)
  }

  outcomes
}

test "every date ends as the rules say" (weeks: Weeks, weeks_gone: u8) {
  now = Int(weeks_gone) % (weeks.size + 1)
  standing = assess(season_from(weeks, now)).standings[0]
  expect standing.dates.map(date => date.outcome) == expected_outcomes(weeks, now)
}

test "making one more excuse never costs a date, or makes a flight persistent" (seed: u64) {
  var rng = random.new(seed)
  var given = Season {
    ..season_of([weekly("1", "08:00", weeks: 12)], []),
    disruptions: [storm(0, 9)],
  }

  out_of = rng.between(1, 6)
  given.rules.wrong_time = Pattern { flights: rng.between(1, out_of), out_of }
  is_shared = rng.chance(0.3)
  for week in 0..12 {
    airline: Code = if is_shared and rng.chance(0.5) { "IB" } else { "BA" }
    if is_shared { given.changes.push(change(week, airline)) }
    if rng.chance(0.9) {
      given.flights.push(
        delayed(Flight { ..flown("1", "08:00", week), airline }, rng.below(2) * 1h)
      )
    }
  }

  for week in rng.sample(List.filled_by(12, index => index), 6) {
    before = assess(given).standings[0]
    given.excuses.push(excuse(week, week))
    after = assess(given).standings[0]
    expect before.is_persistently_mistimed or not after.is_persistently_mistimed
    for index, date in before.dates {
      expect date.outcome == :missed or after.dates[index].outcome == date.outcome
    }
  }
}

test "the flights needed save a series, and one fewer doesn't" (past: Weeks, weeks_left: u8) {
  untouched = Week { flying: none, given_back: none, blamed: none }
  given = season_from(past + List.filled(Int(weeks_left) % 30, untouched), past.size)
  standing = assess(given).standings[0]
  if standing.decision.verdict == :lose {
    flights = flights_as_told(given, 0, standing.tally.future)
    expect flights.size == standing.tally.future
    expect assess(a_year_on(given, flights)).standings[0].decision.verdict == :lose
    return
  }

  needed = standing.decision.flights_needed else panic("a series that isn't lost has a number")
  flights = flights_as_told(given, 0, needed)
  expect assess(a_year_on(given, flights)).standings[0].decision.verdict == :keep
  if needed > 0 {
    fewer = flights.first_items(needed - 1)
    expect assess(a_year_on(given, fewer)).standings[0].decision.verdict == :lose
  }
}

// Gives some terms to some of BA1's six weeks. It's made on one of the Mondays or the day before.
fn any_change(edit rng: random.Rng) -> Change {
  week = rng.below(6)
  var drawn = match rng.below(4) {
    0 => change(week, airline: ["BA", "IB", "AF"][rng.below(3)])
    1 => change(week, number: ["1", "01", "2"][rng.below(3)])
    2 => change(week, route: ["JFK", "BOS"][rng.below(2)], at: "09:00")
    else => change(week, at: ["08:00", "10:00"][rng.below(2)])
  }

  drawn.made_on = day(7 * rng.below(6) - rng.below(2))
  if rng.chance(0.5) { drawn.to = monday(week + rng.below(4)) }
  drawn
}

// Applies the changes one after another, in the order in which they were made.
fn expected_terms(changes: [Change], date: time.Date) -> Text? {
  var series = weekly("1", "08:00")
  for next in changes.sorted_by(listed => listed.made_on) {
    if date <= next.made_on or date < next.from or next.to is some(to) and to < date { continue }
    if next.airline is some(airline) { series.airline = airline }
    if next.number is some(number) { series.number = number }
    if next.route is some(route) { series.route = route }
    if next.time is some(at) { series.time = at }
  }

  terms = "{series.airline}{series.number} {series.route} {series.time.hour.zero_pad(2)}:00"
  if terms == "BA1 JFK 08:00" or terms == "BA01 JFK 08:00" { none } else { terms }
}

test "changes give the terms that the rules say, and leave the past and the hand-backs alone" (
  seed: u64,
) {
  var rng = random.new(seed)
  var given = season_of([weekly("1", "08:00", weeks: 6)], [])
  given.hand_backs.push(hand_back(rng.below(6), 5, made_on: day(rng.between(-40, 20))))
  for _ in 0..8 {
    before = assess(given).standings[0]
    next = any_change(edit rng)
    given.changes.push(next)
    after = assess(given).standings[0]
    expect after.dates.map(date => (date.date, date.holding))
      == before.dates.map(date => (date.date, date.holding))
    for week, date in after.dates {
      expect date.changed_to.map(terms => "{terms}") == expected_terms(given.changes, date.date)
      expect date.date > next.made_on or date.changed_to == before.dates[week].changed_to
    }

    for_good = given.changes.filter(listed => listed.to is none)
    expect after.changed_for_good.map(terms => "{terms}") == expected_terms(for_good, monday(5))
  }
}

// A shuttle's timetable or log, on which flights compete for slots and ties are common.
type Few = Int where 0 <= it <= 3
data Shuttle { number: Few, hour: Few }

fn Shuttle.clock(self) -> Text { "1{@hour}:00" }

// Each series' id, with the time and number of the flight that it was given.
fn pairings(given: Season) -> List<Text> {
  assess(given).standings
    .map(standing => {
      flight = standing.dates[0].operation.map(operation => given.flights[operation.flight])
      if flight is some(used) { "{standing.id} {used.time} {used.number}" } else { standing.id }
    })
    .sorted()
}

test "the order of the records doesn't matter" (timetable: Set<Shuttle>, log: Set<Shuttle>) {
  var given = season_of([], log.keys().map(shuttle => flown("{shuttle.number}", shuttle.clock())))
  for index, shuttle in timetable.keys() {
    given.series.push(Series {
      ..weekly("{shuttle.number}", shuttle.clock(), weeks: 1),
      id: "{index}",
    })
  }

  reordered = Season { ..given, series: given.series.reversed(), flights: given.flights.reversed() }
  expect pairings(given) == pairings(reordered)
}

// The slots are over an hour apart, so that it's plain which one each flight was on time for.
test "a timetable that's flown on time is all used on time, whatever its numbers" (seed: u64) {
  var rng = random.new(seed)
  var given = season_of([], []), due = 0m
  for number in 1..=rng.between(1, 6) {
    route: Code = if rng.chance(0.2) { "BOS" } else { "JFK" }
    series = weekly("{number}", "06:00", weeks: 1, route: route)
    given.series.push(Series { ..series, time: series.time.plus(due) })

    var flight = flown("{rng.between(1, 8)}", "06:00", route: route)
    flight.time += due + rng.between(-30, 30) * 1m
    if given.flights.any(last => last.number == flight.number and flight.time - last.time <= 1m) {
      flight.number = "9"  // It would be refused, as one flight logged twice.
    }

    given.flights.push(flight)
    due += rng.between(61, 150) * 1m
  }

  // The airline also runs other flights, which may have the slots' numbers.
  for _ in 0..rng.below(3) {
    extra = delayed(flown("{rng.between(1, 8)}", "04:00"), rng.below(1000) * 1m)
    if given.flights.all(flight => (flight.time - extra.time).abs() > 5m) {
      given.flights.push(extra)
    }
  }

  for standing in assess(given).standings { expect standing.dates[0].operation?.timing == :on_time }
}
