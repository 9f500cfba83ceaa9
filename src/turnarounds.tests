// Tries paired series against a plain reading of README.md, and NOTES.md's rules 7 and 10 to 12.
import random
import time { Date }
import ./changes { Change }
import ./excuses { Cause, Disruption, Excuse, Finding, Ruling, Scope, is_excused }
import ./hand_backs { HandBack }
import ./punctuality { Pattern }
import ./retention { assess }
import ./samples { change, day, landing, short_season, weekly }
import ./schedule { Code, Flight, Series }
import ./season { Season }

const routes: List<Code> = ["JFK", "BOS"]
const airlines: List<Code> = ["BA", "IB"]

fn any_scope(edit rng: random.Rng, codes: [Code]) -> Scope {
  if rng.chance(0.4) { :all } else { :only([codes[rng.below(2)]]) }
}

// BA1 and BA2, which names it as its partner, up to a day and some weeks apart. Their dates are
// often mistimed, changed, given back or claimed for, and the season may not be over.
fn any_turnaround(edit rng: random.Rng) -> Season {
  first_day = 7 * rng.between(-1, 2) + rng.between(-1, 1)
  var given =
    short_season([weekly("1", "08:00", weeks: 6), landing("2", "06:00", 5, first_day, "BA1")], [])
  given.series[1].route = routes[rng.below(2)]
  given.as_of = day(rng.between(21, 50)).start_of_day()
  given.rules.threshold.percent = rng.between(30, 100)
  given.rules.wrong_time = Pattern { flights: rng.between(1, 3), out_of: 3 }
  given.rules.excuses.filing_days = rng.below(8)
  for id in 0..3 {
    start = 7 * rng.below(2) + rng.between(-1, 1)
    given.disruptions.push(Disruption {
      id: "{id}",
      cause: if rng.chance(0.2) { :technical } else { :weather },
      from: day(start),
      to: day(start + 7 * rng.between(1, 5) + rng.below(2)),
      routes: any_scope(edit rng, routes),
      airlines: any_scope(edit rng, airlines),
    })
  }

  for series in copy given.series {
    for week in 0..series.weeks() { add_records(edit given, series, series.date(week), edit rng) }
  }

  given
}

fn add_records(edit given: Season, series: Series, date: Date, edit rng: random.Rng) {
  at = date.at(series.time) + rng.below(2) * 1h
  if rng.chance(0.6) and at <= given.as_of {
    (number, movement) = (series.number, series.movement)
    given.flights.push(Flight { airline: "BA", number, movement, route: "JFK", time: at })
  }

  if rng.chance(0.1) {
    made_on = day(rng.between(-30, -29))
    given.hand_backs.push(HandBack { series: series.id, from: date, to: date, made_on })
  }

  for _ in 0..rng.below(3) {
    drawn = if rng.chance(0.5) {
      change(0, airlines[rng.below(2)])
    } else {
      change(0, route: routes[rng.below(2)])
    }

    made_on = day(7 * rng.below(3) + rng.between(-2, 1))
    given.changes.push(Change { ..drawn, series: series.id, from: date, to: date, made_on })
  }

  for _ in 0..rng.below(4) {
    (disruption, made_on) = ("{rng.below(3)}", day(rng.below(22)))
    given.excuses.push(Excuse { series: series.id, disruption, from: date, to: date, made_on })
  }
}

// Lists each disruption in parts, which are back to back or overlap, and in any order. Each excuse
// is made for every part.
fn in_parts(whole: Season, edit rng: random.Rng) -> Season {
  var given = Season { ..whole, disruptions: [], excuses: [] }
  for disruption in whole.disruptions {
    var from = disruption.from.day_number()
    last = disruption.to.day_number()
    while from <= last {
      to = min(from + rng.below(12), last)
      id = "{disruption.id} part {given.disruptions.size}"
      given.disruptions.push(Disruption {
        ..disruption,
        id,
        from: Date.from_day_number(from),
        to: Date.from_day_number(to),
      })

      for excuse in whole.excuses.filter(made => made.disruption == disruption.id) {
        given.excuses.push(Excuse { ..excuse, disruption: id })
      }

      from = if rng.chance(0.8) { to + 1 } else { rng.between(from + 1, to + 1) }
    }
  }

  rng.shuffle(edit given.disruptions)
  given
}

// The same, but some parts begin a day later, or have another cause or scope.
fn in_uneven_parts(whole: Season, edit rng: random.Rng) -> Season {
  var given = in_parts(whole, edit rng)
  for edit part in given.disruptions {
    match rng.below(10) {
      0 => part.from = part.from.through(part.to).get(1) else part.from
      1 => part.cause = :strike
      2 => part.routes = any_scope(edit rng, routes)
      3 => part.airlines = any_scope(edit rng, airlines)
      else => {}
    }
  }

  given
}

// Applies the changes that were made before `cutoff`, in the order in which they were made.
fn terms_on(given: Season, take series: Series, date: Date, cutoff: Date) -> Series {
  for next in given.changes.sorted_by(listed => listed.made_on) {
    if next.series != series.id or next.from != date or next.made_on >= cutoff { continue }
    if next.airline is some(airline) { series.airline = airline }
    if next.route is some(route) { series.route = route }
  }

  series
}

fn is_outside(scope: Scope, code: Code) -> Bool { scope is :only(codes) and not codes.has(code) }

// The first day of the earliest disruption that this one continues, for a date with these terms.
fn began_on(given: Season, disruption: Disruption, terms: Series) -> Date {
  continued = given.disruptions.filter(other => {
    other.cause == disruption.cause
      and other.from < disruption.from
      and time.days_between(other.to, disruption.from) <= 1
      and not is_outside(other.routes, terms.route)
      and not is_outside(other.airlines, terms.airline)
  })

  continued.map(other => began_on(given, other, terms)).min() else disruption.from
}

// What's found if the excuse is made for this date, leaving aside when it was made.
fn finding_on(given: Season, series: Series, date: Date, id: Str) -> Finding {
  disruption = given.disruptions.first_where(listed => listed.id == id) else panic("it's listed")
  now = terms_on(given, series, date, date)
  before = terms_on(given, series, date, began_on(given, disruption, now))
  if not disruption.from.through(disruption.to).has(date) { return :other_dates }
  if is_outside(disruption.routes, now.route) { return :other_routes }
  if is_outside(disruption.airlines, now.airline) { return :other_airlines }
  if is_outside(disruption.routes, before.route)
      or is_outside(disruption.airlines, before.airline) {
    return :changed_into_it
  }

  if disruption.cause == :technical { :cause_not_accepted } else { :accepted }
}

fn claims_on(given: Season, series: Series, date: Date) -> List<Excuse> {
  given.excuses.filter(excuse => excuse.series == series.id and excuse.from == date)
}

// The ruling on the date that the excuse claims.
fn own_ruling(given: Season, series: Series, excuse: Excuse) -> Ruling {
  found = finding_on(given, series, excuse.from, excuse.disruption)
  is_late = time.days_between(excuse.from, excuse.made_on) > given.rules.excuses.filing_days
  Ruling {
    disruption: excuse.disruption,
    finding: if found == :accepted and is_late { :filed_late } else { found },
  }
}

// The season without the changes that were made to this series after `last_day`.
fn Season.changed_until(self, series: Series, last_day: Date) -> Season {
  changes = @changes.filter(listed => listed.series != series.id or listed.made_on <= last_day)
  Season { ..self, changes }
}

fn expected_rulings(given: Season, series: Series, partner: Series, date: Date) -> List<Ruling> {
  var rulings = claims_on(given, series, date).map(excuse => own_ruling(given, series, excuse))
  for week in 0..partner.weeks() {
    if time.days_between(date, partner.date(week)).abs() > 1 { continue }
    for excuse in claims_on(given, partner, partner.date(week)) {
      now = own_ruling(given, partner, excuse)
      when_made = own_ruling(given.changed_until(partner, excuse.made_on), partner, excuse)
      if (now.finding == :accepted or when_made.finding == :accepted)
          and finding_on(given, series, date, excuse.disruption) == :accepted {
        rulings.push(Ruling { ..now, finding: :accepted, claimed_for: partner.id })
      }
    }
  }

  rulings
}

fn expect_rulings_as_modeled(given: Season) {
  for index, standing in assess(given).standings {
    for date in standing.dates {
      expect date.rulings
        == expected_rulings(given, given.series[index], given.series[1 - index], date.date)
    }
  }
}

test "every date has the rulings that the rules say" (seed: u64) {
  var rng = random.new(seed)
  given = any_turnaround(edit rng)
  expect_rulings_as_modeled(given)
  expect_rulings_as_modeled(in_uneven_parts(given, edit rng))
}

test "listing a disruption in parts never excuses a date that listing it whole wouldn't" (
  seed: u64,
) {
  var rng = random.new(seed)
  given = any_turnaround(edit rng)
  whole = assess(given)
  for index, standing in assess(in_parts(given, edit rng)).standings {
    for week, date in standing.dates {
      expect is_excused(whole.standings[index].dates[week].rulings) or not is_excused(date.rulings)
    }
  }
}

test "an excuse that passed when it was made isn't taken back by changing the partner" (seed: u64) {
  var rng = random.new(seed)
  var given = any_turnaround(edit rng)
  if rng.chance(0.3) { given = in_uneven_parts(given, edit rng) }
  report = assess(given)
  for made_on, excuses in given.excuses.group_by(excuse => excuse.made_on) {
    for index, standing in report.standings {
      then = Season { ..given.changed_until(given.series[1 - index], made_on), excuses }
      for week, date in assess(then).standings[index].dates {
        expect date.rulings.all(ruling => standing.dates[week].rulings.has(ruling))
      }
    }
  }
}

test "it makes no difference which of two series names the other" (seed: u64) {
  var rng = random.new(seed)
  var given = any_turnaround(edit rng)
  report = assess(given)
  given.series[0].partner = "BA2"
  expect assess(given) == report
  given.series[1].partner = none
  expect assess(given) == report
}

test "pairing two series never costs either of them a date" (seed: u64) {
  var rng = random.new(seed)
  var given = any_turnaround(edit rng)
  paired = assess(given)
  given.series[1].partner = none
  for index, alone in assess(given).standings {
    standing = paired.standings[index]
    expect alone.decision.verdict != :keep or standing.decision.verdict == :keep
    expect alone.decision.verdict == :lose or standing.decision.verdict != :lose
    for week, date in alone.dates {
      outcome = standing.dates[week].outcome
      expect outcome == date.outcome
        or (date.outcome is :future | :missed and outcome is :used | :excused | :future)
    }
  }
}

test "no change gets a date of either series excused by a disruption that had begun" (seed: u64) {
  var rng = random.new(seed)
  var given = any_turnaround(edit rng)

  // Each has its own cause, so it begins on its first listed day. Parts are tried above.
  for index, edit disruption in given.disruptions {
    if disruption.cause != :technical { disruption.cause = Cause.all[index] }
  }

  report = assess(given)
  for disruption in given.disruptions {
    changes = given.changes.filter(listed => listed.made_on < disruption.from)
    for index, without in assess(Season { ..given, changes }).standings {
      for week, date in report.standings[index].dates {
        for ruling in date.rulings {
          if ruling.disruption == disruption.id and ruling.finding == :accepted {
            expect without.dates[week].rulings.has(ruling)
          }
        }
      }
    }
  }
}
