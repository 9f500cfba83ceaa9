// The terms of what's promised about excuses. Only claims use them.
import time { Date }
import ./changes { had_before, is_as_changed }
import ./excuses { Cause, Disruption, Excuse, Policy, Ruling }
import ./schedule { Code, Series }
import ./timetable { Entry }

// Whether the disruption affected this date, and this series' route and airline.
pub spec fn affects(disruption: Disruption, series: Series, date: Date) -> Bool {
  disruption.from <= date <= disruption.to and is_in_scope(disruption, series.airline, series.route)
}

spec fn is_in_scope(disruption: Disruption, airline: Code, route: Code) -> Bool {
  (if disruption.routes is :only(routes) { routes.has(route) } else { true })
    and (if disruption.airlines is :only(airlines) { airlines.has(airline) } else { true })
}

// Whether some disruption with this cause covered this airline and route on this day.
pub spec fn was_going_on(
  day: Int,
  cause: Cause,
  airline: Code,
  route: Code,
  disruptions: [Disruption],
) -> Bool {
  any other in disruptions {
    other.cause == cause
      and other.from.day_number() <= day <= other.to.day_number()
      and is_in_scope(other, airline, route)
  }
}

// Whether the disruption began on `first`, counting those that it continues. Its cause had gone on
// every day since then, and not on the day before.
pub spec fn began_on(
  first: Date,
  disruption: Disruption,
  series: Series,
  disruptions: [Disruption],
) -> Bool {
  first.day_number() <= disruption.from.day_number()
    and not was_going_on(
      first.day_number() - 1,
      disruption.cause,
      series.airline,
      series.route,
      disruptions,
    )
    and every day in first.day_number()..disruption.from.day_number() {
      was_going_on(day, disruption.cause, series.airline, series.route, disruptions)
    }
}

// Whether the disruption affected both the date's terms, and those that it would have from just the
// changes that were made before the disruption began.
pub spec fn befell(disruption: Disruption, entry: Entry, disruptions: [Disruption]) -> Bool {
  affects(disruption, entry.on_date, entry.date) and any first: Date {
    began_on(first, disruption, entry.on_date, disruptions)
      and was_in_scope_before(first, disruption, entry)
  }
}

spec fn was_in_scope_before(day: Date, disruption: Disruption, entry: Entry) -> Bool {
  any airline: Code {
    any route: Code {
      had_before(airline, route, day, entry.listed, entry.date, entry.changes)
        and is_in_scope(disruption, airline, route)
    }
  }
}

// Whether this excuse claims the date, in time, for a disruption that befell it and whose cause
// the rules accept.
pub spec fn covers(
  excuse: Excuse,
  entry: Entry,
  disruptions: [Disruption],
  policy: Policy,
) -> Bool {
  excuse.from <= entry.date <= excuse.to
    and excuse.made_on.day_number() <= entry.date.day_number() + policy.filing_days
    and any disruption in disruptions {
      disruption.id == excuse.disruption
        and befell(disruption, entry, disruptions)
        and policy.causes.has(disruption.cause)
    }
}

// Whether it would cover the date, from just the changes that were made by the day that it was.
pub spec fn covered_when_made(
  excuse: Excuse,
  entry: Entry,
  disruptions: [Disruption],
  policy: Policy,
) -> Bool {
  changes = entry.changes.filter(change => change.made_on <= excuse.made_on)
  any on_date: Series {
    is_as_changed(on_date, entry.listed, entry.date, changes)
      and covers(excuse, Entry { ..entry, on_date, changes }, disruptions, policy)
  }
}

// Whether the excuse covers the claimant's date, or did when it was made, and its disruption befell
// this one too.
pub spec fn passes_to(
  entry: Entry,
  excuse: Excuse,
  claimant: Entry,
  disruptions: [Disruption],
  policy: Policy,
) -> Bool {
  is_sound = covers(excuse, claimant, disruptions, policy)
    or covered_when_made(excuse, claimant, disruptions, policy)
  is_sound and any disruption in disruptions {
    disruption.id == excuse.disruption and befell(disruption, entry, disruptions)
  }
}

pub spec fn accepts_only_what_befell(
  rulings: [Ruling],
  entry: Entry,
  disruptions: [Disruption],
) -> Bool {
  every ruling in rulings {
    ruling.finding != :accepted or any disruption in disruptions {
      disruption.id == ruling.disruption and befell(disruption, entry, disruptions)
    }
  }
}
