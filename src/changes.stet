// Changes to a series in mid-season. A date's airline, number, route and time are its terms.
import json { Json }
import time { Date, TimeOfDay }
import ./schedule { Code, Id, Series }

// Gives new terms to a series' dates from `from` to `to`, including both.
pub data Change {
  series: Id,
  from: Date,
  to: Date? = none,  // Without this, the change is for good.
  made_on: Date,
  airline: Code? = none,
  number: Code? = none,
  route: Code? = none,
  time: TimeOfDay? = none,
}
  where from <= (to else from), "`to` can't be before `from`",
    airline is not none or number is not none or route is not none or time is not none,
    "must give an `airline`, a `number`, a `route` or a `time`"

Change is Json

// Whether `on_date` is the series with the terms that these changes give this date.
pub spec fn is_as_changed(on_date: Series, series: Series, date: Date, changes: [Change]) -> Bool {
  on_date.id == series.id
    and on_date.movement == series.movement
    and on_date.first == series.first
    and on_date.last == series.last
    and is_latest(on_date.airline, series.airline, date, changes, change => change.airline)
    and is_latest(on_date.number, series.number, date, changes, change => change.number)
    and is_latest(on_date.route, series.route, date, changes, change => change.route)
    and is_latest(on_date.time, series.time, date, changes, change => change.time)
}

// Whether the date would have this airline and route from just the changes made before `day`.
pub spec fn had_before(
  airline: Code,
  route: Code,
  day: Int,
  series: Series,
  date: Date,
  changes: [Change],
) -> Bool {
  is_latest(airline, series.airline, date, changes, made => if_before(day, made, made.airline))
    and is_latest(route, series.route, date, changes, made => if_before(day, made, made.route))
}

spec fn if_before(day: Int, change: Change, term: Code?) -> Code? {
  if change.made_on.day_number() < day { term } else { none }
}

// The value comes from the latest-made change that applies and gives this term, and from the later
// listed on a tie. If there's no such change, it's the series' own.
spec fn is_latest<T: Exact>(
  value: T,
  own: T,
  date: Date,
  changes: [Change],
  term: fn(Change) -> T?,
) -> Bool {
  (value == own
      and not any change in changes { is_in_force(change, date) and term(change) is not none })
    or any at, change in changes {
      is_in_force(change, date) and term(change) == value and every other_at, other in changes {
        if is_in_force(other, date) and term(other) is not none {
          other.made_on < change.made_on or (other.made_on == change.made_on and other_at <= at)
        }
      }
    }
}

spec fn is_in_force(change: Change, date: Date) -> Bool {
  change.from <= date
    and (if change.to is some(to) { date <= to } else { true })
    and change.made_on < date
}

// A date can only be changed before it comes, so a mistimed flight can't be put right afterward.
fn Change.applies_to(self, date: Date) -> Bool {
  @from <= date <= (@to else date) and @made_on < date
}

// The series as it stands on this date, given its changes.
pub fn as_changed(series: Series, date: Date, changes: [Change]) -> Series {
  claim is_as_changed(result, series, date, changes)

  Series {
    ..series,
    airline: latest(series.airline, date, changes, change => change.airline),
    number: latest(series.number, date, changes, change => change.number),
    route: latest(series.route, date, changes, change => change.route),
    time: latest(series.time, date, changes, change => change.time),
  }
}

// The airline and route that this date would have from just the changes made before `day`.
pub fn airline_and_route_before(
  day: Date,
  series: Series,
  date: Date,
  changes: [Change],
) -> (Code, Code) {
  claim had_before(result.0, result.1, day.day_number(), series, date, changes)

  airline = latest(series.airline, date, changes, made => if made.made_on < day {
    made.airline
  } else {
    none
  })

  route =
    latest(series.route, date, changes, made => if made.made_on < day { made.route } else { none })
  (airline, route)
}

// This term, from the latest-made change that gives it to the date. On a tie, the later listed
// wins.
fn latest<T: Equal + Copy>(own: T, date: Date, changes: [Change], term: fn(Change) -> T?) -> T {
  claim is_latest(result, own, date, changes, term)

  var winner: Size? = none
  for at, change in changes {
    invariant if winner is some(best) {
      best < at and is_in_force(changes[best], date) and term(changes[best]) is not none
    }

    invariant every done in 0..at {
      if is_in_force(changes[done], date) and term(changes[done]) is not none {
        winner is some(best)
          and (changes[done].made_on < changes[best].made_on
            or (changes[done].made_on == changes[best].made_on and done <= best))
      }
    }

    if not change.applies_to(date) or term(change) is none { continue }
    if winner is some(earlier) and changes[earlier].made_on > change.made_on { continue }
    winner = at
  }

  best = winner else return own
  term(changes[best]) else panic("the winner gives this term")
}
