// Tests an airline's excuse against the disruption that it blames.
import json { Json }
import time { Date, DayNumber }
import ./changes { airline_and_route_before, as_changed, had_before, is_as_changed }
import ./schedule { Code, Id, Series }
import ./timetable { Entry }

pub type Cause =
  | weather
  | airport_closure
  | airspace_closure
  | air_traffic_control
  | government_order
  | fleet_grounding
  | strike
  | technical
  | crew_shortage
  | commercial

pub type Scope = all | only(List<Code>)

// The scopes have no defaults, so that leaving one out can't excuse the whole airport.
pub data Disruption { id: Id, cause: Cause, from: Date, to: Date, routes: Scope, airlines: Scope }
  where from <= to, "`to` can't be before `from`"

// An airline's claim that a disruption kept it from a series' dates, from `from` to `to`.
pub data Excuse { series: Id, disruption: Id, from: Date, to: Date, made_on: Date }
  where from <= to, "`to` can't be before `from`"

pub data Policy {
  // By default, these are the causes that are outside an airline's control.
  causes: List<Cause> = [
    :weather,
    :airport_closure,
    :airspace_closure,
    :air_traffic_control,
    :government_order,
    :fleet_grounding,
    :strike,
  ],
  filing_days: Size = 30,  // how long after a date its excuse may be made
}

pub table Finding    | label: Str {
  accepted           | "accepted"
  other_dates        | "refused, as it didn't affect this date"
  other_routes       | "refused, as it didn't affect this route"
  other_airlines     | "refused, as it didn't affect this airline"
  changed_into_it    | "refused, as the date was changed into it"
  cause_not_accepted | "refused, as the rules don't accept its cause"
  filed_late         | "refused, as it was claimed too late"
}

// What was found when one date was blamed on one disruption.
pub data Ruling {
  disruption: Id,
  finding: Finding,
  claimed_for: Id? = none,  // the partner that claimed it, if it was passed on
}

Disruption is Json
Excuse is Json
Policy is Json

fn Scope.includes(self, code: Code) -> Bool {
  match self {
    :all => true
    :only(codes) => codes.has(code)
  }
}

// Whether the disruption affected this date, and this series' route and airline.
pub spec fn affects(disruption: Disruption, series: Series, date: Date) -> Bool {
  disruption.from <= date <= disruption.to and is_in_scope(disruption, series.airline, series.route)
}

spec fn is_in_scope(disruption: Disruption, airline: Code, route: Code) -> Bool {
  (if disruption.routes is :only(routes) { routes.has(route) } else { true })
    and (if disruption.airlines is :only(airlines) { airlines.has(airline) } else { true })
}

// Whether some disruption with this cause covered this airline and route on this day.
pub spec fn was_going_on(
  day: Int,
  cause: Cause,
  airline: Code,
  route: Code,
  disruptions: [Disruption],
) -> Bool {
  any other in disruptions {
    other.cause == cause
      and other.from.day_number() <= day <= other.to.day_number()
      and is_in_scope(other, airline, route)
  }
}

// Whether the disruption began on `first`, counting those that it continues. Its cause had gone on
// every day since then, and not on the day before.
pub spec fn began_on(
  first: Date,
  disruption: Disruption,
  series: Series,
  disruptions: [Disruption],
) -> Bool {
  first.day_number() <= disruption.from.day_number()
    and not was_going_on(
      first.day_number() - 1,
      disruption.cause,
      series.airline,
      series.route,
      disruptions,
    )
    and every day in first.day_number()..disruption.from.day_number() {
      was_going_on(day, disruption.cause, series.airline, series.route, disruptions)
    }
}

// Whether the disruption affected both the date's terms, and those that it would have from just the
// changes that were made before the disruption began.
pub spec fn befell(disruption: Disruption, entry: Entry, disruptions: [Disruption]) -> Bool {
  affects(disruption, entry.on_date, entry.date) and any first: Date {
    began_on(first, disruption, entry.on_date, disruptions)
      and was_in_scope_before(first, disruption, entry)
  }
}

spec fn was_in_scope_before(day: Date, disruption: Disruption, entry: Entry) -> Bool {
  any airline: Code {
    any route: Code {
      had_before(airline, route, day, entry.listed, entry.date, entry.changes)
        and is_in_scope(disruption, airline, route)
    }
  }
}

// Whether this excuse claims the date, in time, for a disruption that befell it and whose cause
// the rules accept.
pub spec fn covers(
  excuse: Excuse,
  entry: Entry,
  disruptions: [Disruption],
  policy: Policy,
) -> Bool {
  excuse.from <= entry.date <= excuse.to
    and excuse.made_on.day_number() <= entry.date.day_number() + policy.filing_days
    and any disruption in disruptions {
      disruption.id == excuse.disruption
        and befell(disruption, entry, disruptions)
        and policy.causes.has(disruption.cause)
    }
}

// Whether it would cover the date, from just the changes that were made by the day that it was.
spec fn covered_when_made(
  excuse: Excuse,
  entry: Entry,
  disruptions: [Disruption],
  policy: Policy,
) -> Bool {
  changes = entry.changes.filter(change => change.made_on <= excuse.made_on)
  any on_date: Series {
    is_as_changed(on_date, entry.listed, entry.date, changes)
      and covers(excuse, Entry { ..entry, on_date, changes }, disruptions, policy)
  }
}

// Whether the excuse covers the claimant's date, or did when it was made, and its disruption befell
// this one too.
pub spec fn passes_to(
  entry: Entry,
  excuse: Excuse,
  claimant: Entry,
  disruptions: [Disruption],
  policy: Policy,
) -> Bool {
  is_sound = covers(excuse, claimant, disruptions, policy)
    or covered_when_made(excuse, claimant, disruptions, policy)
  is_sound and any disruption in disruptions {
    disruption.id == excuse.disruption and befell(disruption, entry, disruptions)
  }
}

pub spec fn accepts_only_what_befell(
  rulings: [Ruling],
  entry: Entry,
  disruptions: [Disruption],
) -> Bool {
  every ruling in rulings {
    ruling.finding != :accepted or any disruption in disruptions {
      disruption.id == ruling.disruption and befell(disruption, entry, disruptions)
    }
  }
}

// One cause of disruption, as it bears on one airline and route.
data Exposure { cause: Cause, airline: Code, route: Code }

// Days on which a cause went on without a break, in however many parts it was listed.
data Spell { from: DayNumber, to: DayNumber } where from <= to

// The season's disruptions. It remembers their spells, since thousands of dates may ask for one.
pub type DisruptionLog { pub readonly listed: [Disruption], spells: Map<Exposure, List<Spell>> }
  claim every exposure, spells in @spells { are_spells_of(spells, exposure, @listed) }

pub fn DisruptionLog.new(listed: [Disruption]) -> DisruptionLog {
  DisruptionLog { listed, spells: Map() }
}

// They cover just the days on which the cause went on.
spec fn are_spells_of(spells: [Spell], exposure: Exposure, disruptions: [Disruption]) -> Bool {
  are_apart(spells) and every day: Int {
    is_within(day, spells)
      == was_going_on(day, exposure.cause, exposure.airline, exposure.route, disruptions)
  }
}

spec fn is_within(day: Int, spells: [Spell]) -> Bool {
  any spell in spells { spell.from <= day <= spell.to }
}

// They're in order, with at least a day between each two.
spec fn are_apart(spells: [Spell]) -> Bool {
  every at, spell in spells {
    every earlier in 0..at { spells[earlier].to + 1 < spell.from }
  }
}

fn spells_of(exposure: Exposure, disruptions: [Disruption]) -> List<Spell> {
  claim are_spells_of(result, exposure, disruptions)

  var parts = List<Spell>()
  for at, other in disruptions {
    invariant every day: Int {
      is_within(day, parts)
        == was_going_on(day, exposure.cause, exposure.airline, exposure.route, disruptions[..at])
    }

    if other.cause == exposure.cause
        and other.routes.includes(exposure.route)
        and other.airlines.includes(exposure.airline) {
      parts.push(Spell { from: other.from.day_number(), to: other.to.day_number() })
    }
  }

  joined(parts)
}

// Joins the parts that overlap or are back to back.
fn joined(parts: [Spell]) -> List<Spell> {
  claim are_apart(result)
  claim every day: Int { is_within(day, result) == is_within(day, parts) }

  in_order = parts.sorted_by(spell => spell.from)
  var spells = List<Spell>()
  for at, next in in_order {
    invariant at == in_order.size or every spell in spells { spell.from <= in_order[at].from }
    invariant every day: Int { is_within(day, spells) == is_within(day, in_order[..at]) }

    if edit spells.last() is some(last) and next.from <= last.to + 1 {
      last.to = max(last.to, next.to)
    } else {
      spells.push(next)
    }
  }

  spells
}

// The first day of the earliest disruption that this one continues, through any number of parts,
// for a date with these terms. It's the disruption's own if it continues none.
fn DisruptionLog.first_day(edit self, disruption: Disruption, terms: Series) -> Date {
  claim began_on(result, disruption, terms, @listed)

  exposure = Exposure { cause: disruption.cause, airline: terms.airline, route: terms.route }
  spells = @spells.get_or_insert_by(exposure, () => spells_of(exposure, @listed))
  day_before = disruption.from.day_number() - 1
  continued =
    spells.first_where(spell => spell.from <= day_before <= spell.to) else return disruption.from
  Date.from_day_number(continued.from)
}

// Why no excuse can blame this disruption for this date, if there's such a reason.
fn objection_to(disruption: Disruption, entry: Entry, edit log: DisruptionLog) -> Finding? {
  claim (result is none) == befell(disruption, entry, log.listed)
  claim result != :accepted

  if entry.date < disruption.from or entry.date > disruption.to { return :other_dates }
  if not disruption.routes.includes(entry.on_date.route) { return :other_routes }
  if not disruption.airlines.includes(entry.on_date.airline) { return :other_airlines }

  first = log.first_day(disruption, entry.on_date)
  (airline, route) = airline_and_route_before(first, entry.listed, entry.date, entry.changes)
  if not disruption.routes.includes(route) { return :changed_into_it }
  if not disruption.airlines.includes(airline) { return :changed_into_it }
  none
}

pub fn judge(
  disruption: Disruption,
  entry: Entry,
  made_on: Date,
  edit log: DisruptionLog,
  policy: Policy,
) -> Finding {
  // An excuse covers only what its disruption affected, and a sound one is never refused.
  claim (result == :accepted)
    == (befell(disruption, entry, log.listed)
      and policy.causes.has(disruption.cause)
      and made_on.day_number() <= entry.date.day_number() + policy.filing_days)

  if objection_to(disruption, entry, edit log) is some(objection) { return objection }
  if not policy.causes.has(disruption.cause) { return :cause_not_accepted }
  if time.days_between(entry.date, made_on) > policy.filing_days { return :filed_late }
  :accepted
}

fn Excuse.blames(self, disruptions: [Disruption]) -> read Disruption {
  from disruptions

  disruptions.first_where(listed => listed.id == @disruption)
    else panic("an excuse's disruption is listed")
}

// Judges each of a series' excuses that claims this date. Their disruptions have to be listed.
pub fn rulings_on(
  entry: Entry,
  claimed: [Excuse],
  edit log: DisruptionLog,
  policy: Policy,
) -> List<Ruling> {
  proved require log.listed.all_distinct(disruption => disruption.id)

  claim is_excused(result) == any excuse in claimed { covers(excuse, entry, log.listed, policy) }

  claim accepts_only_what_befell(result, entry, log.listed)

  var rulings = List<Ruling>()
  for index, excuse in claimed {
    invariant is_excused(rulings)
      == any done in 0..index { covers(claimed[done], entry, log.listed, policy) }

    if entry.date < excuse.from or entry.date > excuse.to { continue }
    disruption = excuse.blames(log.listed)
    finding = judge(disruption, entry, excuse.made_on, edit log, policy)
    rulings.push(Ruling { disruption: disruption.id, finding })
  }

  rulings
}

// Whether the excuse is accepted for a date that it claims, or would be from just the changes that
// were made on or before its day.
fn is_or_was_accepted(
  excuse: Excuse,
  disruption: Disruption,
  entry: Entry,
  edit log: DisruptionLog,
  policy: Policy,
) -> Bool {
  proved require log.listed.all_distinct(listed => listed.id)
  proved require is_as_changed(entry.on_date, entry.listed, entry.date, entry.changes)
  proved require log.listed.has(disruption), disruption.id == excuse.disruption
  proved require excuse.from <= entry.date <= excuse.to

  claim result
    == (covers(excuse, entry, log.listed, policy)
      or covered_when_made(excuse, entry, log.listed, policy))

  if judge(disruption, entry, excuse.made_on, edit log, policy) == :accepted { return true }
  if entry.changes.all(change => change.made_on <= excuse.made_on) { return false }

  changes = entry.changes.filter(change => change.made_on <= excuse.made_on)
  on_date = as_changed(entry.listed, entry.date, changes)
  judge(disruption, Entry { ..entry, on_date, changes }, excuse.made_on, edit log, policy)
    == :accepted
}

// The excuses that this date gets from the partner's date that goes with it, which is `claimant`.
// Changing that date on a later day takes none back. Even so, an excuse covers only what its
// disruption affected.
pub fn passed_to(
  entry: Entry,
  claimant: Entry,
  claimed: [Excuse],
  edit log: DisruptionLog,
  policy: Policy,
) -> List<Ruling> {
  proved require log.listed.all_distinct(disruption => disruption.id)
  proved require is_as_changed(claimant.on_date, claimant.listed, claimant.date, claimant.changes)

  claim is_excused(result)
    == any excuse in claimed { passes_to(entry, excuse, claimant, log.listed, policy) }
  claim accepts_only_what_befell(result, entry, log.listed)

  var rulings = List<Ruling>()
  for excuse in claimed {
    if claimant.date < excuse.from or claimant.date > excuse.to { continue }
    disruption = excuse.blames(log.listed)
    if objection_to(disruption, entry, edit log) is none
        and is_or_was_accepted(excuse, disruption, claimant, edit log, policy) {
      claimed_for = claimant.listed.id
      rulings.push(Ruling { disruption: disruption.id, finding: :accepted, claimed_for })
    }
  }

  rulings
}

pub fn is_excused(rulings: [Ruling]) -> Bool { rulings.any(ruling => ruling.finding == :accepted) }
