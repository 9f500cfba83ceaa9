// The terms of what's promised about excuses. Only claims use them.
import time { Date }
import ./changes { had_before }
import ./excuses { Cause, Disruption, Excuse, Policy, Ruling, is_excused }
import ./partners { are_partners }
import ./schedule { Code, Series, Slot, goes_with }
import ./season { Season }
import ./timetable { Entry, Timetable }

// Whether the disruption affected this date, and this series' route and airline.
pub spec fn affects(disruption: Disruption, series: Series, date: Date) -> Bool {
  disruption.from <= date <= disruption.to and is_in_scope(disruption, series.airline, series.route)
}

spec fn is_in_scope(disruption: Disruption, airline: Code, route: Code) -> Bool {
  (if disruption.routes is :only(routes) { routes.has(route) } else { true })
    and (if disruption.airlines is :only(airlines) { airlines.has(airline) } else { true })
}

// Whether some disruption with this cause covered this airline and route on this day.
pub spec fn was_going_on(
  day: Int,
  cause: Cause,
  airline: Code,
  route: Code,
  disruptions: [Disruption],
) -> Bool {
  any other in disruptions {
    other.cause == cause
      and other.from.day_number() <= day <= other.to.day_number()
      and is_in_scope(other, airline, route)
  }
}

// Whether the disruption began on `first`, counting those that it continues. Its cause had gone on
// every day since then, and not on the day before.
pub spec fn began_on(
  first: Date,
  disruption: Disruption,
  airline: Code,
  route: Code,
  disruptions: [Disruption],
) -> Bool {
  first.day_number() <= disruption.from.day_number()
    and not was_going_on(first.day_number() - 1, disruption.cause, airline, route, disruptions)
    and every day in first.day_number()..disruption.from.day_number() {
      was_going_on(day, disruption.cause, airline, route, disruptions)
    }
}

// Going by just the changes that were made before `cutoff`, whether the disruption affected the
// date, and would have without those that were made once it had begun.
pub spec fn befell_before(
  cutoff: Int,
  disruption: Disruption,
  entry: Entry,
  disruptions: [Disruption],
) -> Bool {
  disruption.from <= entry.date <= disruption.to and any airline: Code {
    any route: Code {
      had_before(airline, route, cutoff, entry.listed, entry.date, entry.changes)
        and is_in_scope(disruption, airline, route)
        and any first: Date {
          began_on(first, disruption, airline, route, disruptions)
            and was_in_scope_before(min(first.day_number(), cutoff), disruption, entry)
        }
    }
  }
}

// No change that's made on or after a date applies to it, so this goes by them all.
pub spec fn befell(disruption: Disruption, entry: Entry, disruptions: [Disruption]) -> Bool {
  befell_before(entry.date.day_number(), disruption, entry, disruptions)
}

pub spec fn was_in_scope_before(day: Int, disruption: Disruption, entry: Entry) -> Bool {
  any airline: Code {
    any route: Code {
      had_before(airline, route, day, entry.listed, entry.date, entry.changes)
        and is_in_scope(disruption, airline, route)
    }
  }
}

// Whether this excuse claims the date, in time, for a disruption that befell it and whose cause
// the rules accept.
spec fn covers_before(
  cutoff: Int,
  excuse: Excuse,
  entry: Entry,
  disruptions: [Disruption],
  policy: Policy,
) -> Bool {
  excuse.from <= entry.date <= excuse.to
    and excuse.made_on.day_number() <= entry.date.day_number() + policy.filing_days
    and any disruption in disruptions {
      disruption.id == excuse.disruption
        and befell_before(cutoff, disruption, entry, disruptions)
        and policy.causes.has(disruption.cause)
    }
}

pub spec fn covers(
  excuse: Excuse,
  entry: Entry,
  disruptions: [Disruption],
  policy: Policy,
) -> Bool {
  covers_before(entry.date.day_number(), excuse, entry, disruptions, policy)
}

// Whether it covers the date, or would from just the changes that were made by the day that it was.
pub spec fn covers_or_covered(
  excuse: Excuse,
  entry: Entry,
  disruptions: [Disruption],
  policy: Policy,
) -> Bool {
  covers(excuse, entry, disruptions, policy)
    or covers_before(excuse.made_on.day_number() + 1, excuse, entry, disruptions, policy)
}

// Whether the excuse covers the claimant's date, or did when it was made, and its disruption befell
// this one too.
pub spec fn passes_to(
  entry: Entry,
  excuse: Excuse,
  claimant: Entry,
  disruptions: [Disruption],
  policy: Policy,
) -> Bool {
  covers_or_covered(excuse, claimant, disruptions, policy) and any disruption in disruptions {
    disruption.id == excuse.disruption and befell(disruption, entry, disruptions)
  }
}

pub spec fn accepts_only_what_befell(
  rulings: [Ruling],
  entry: Entry,
  disruptions: [Disruption],
) -> Bool {
  every ruling in rulings {
    ruling.finding != :accepted or any disruption in disruptions {
      disruption.id == ruling.disruption and befell(disruption, entry, disruptions)
    }
  }
}

// The date's own series made a sound excuse, or its partner did for the date that goes with it.
pub spec fn has_sound_excuse(entry: Entry, timetable: Timetable, season: Season) -> Bool {
  has_own_excuse(entry, season) or any slot: Slot {
    timetable.entry(slot) is some(claimant)
      and are_partners(entry.listed, claimant.listed)
      and goes_with(claimant.listed, slot.week, entry.date)
      and has_excuse_from(claimant, entry, season)
  }
}

spec fn has_excuse_from(claimant: Entry, entry: Entry, season: Season) -> Bool {
  any excuse in season.excuses {
    excuse.series == claimant.listed.id
      and passes_to(entry, excuse, claimant, season.disruptions, season.rules.excuses)
  }
}

spec fn has_own_excuse(entry: Entry, season: Season) -> Bool {
  any excuse in season.excuses {
    excuse.series == entry.listed.id
      and covers(excuse, entry, season.disruptions, season.rules.excuses)
  }
}

// They excuse the date just when it has a sound excuse, and accept none that didn't befall it.
pub spec fn are_sound_rulings(
  rulings: [Ruling],
  entry: Entry,
  timetable: Timetable,
  season: Season,
) -> Bool {
  is_excused(rulings) == has_sound_excuse(entry, timetable, season)
    and accepts_only_what_befell(rulings, entry, season.disruptions)
}

// The same, of each of this series' dates.
pub spec fn are_rulings_on(
  by_week: [List<Ruling>],
  series: Size,
  timetable: Timetable,
  season: Season,
) -> Bool {
  season.series.get(series)?.weeks() == by_week.size and every week, rulings in by_week {
    timetable.entry(Slot { series, week }) is some(entry)
      and are_sound_rulings(rulings, entry, timetable, season)
  }
}
