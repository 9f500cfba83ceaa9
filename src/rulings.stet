// Tests each excuse against the disruption that it blames.
part proofs/rulings

import time { Date }
import ./changes { had_before }
import ./excuses { Disruption, Excuse, Finding, Policy, Ruling, is_excused }
import ./partners { Partners, are_partners, are_partners_in }
import ./schedule { Code, Id, Series, Slot }
import ./season { Season }
import ./soundness {
  accepts_only_what_befell, are_rulings_on, are_sound_rulings, befell, befell_before, covers,
  covers_or_covered, passes_to, was_in_scope_before,
}
import ./spells { DisruptionLog }
import ./timetable { Entry, Timetable, has_its_terms, is_timetable_of }

// The rulings on each week of a series.
pub type WeeklyRulings = List<List<Ruling>>

// Rules on every date of every series. Each excuse's disruption has to be listed.
pub fn rule_on_excuses(
  season: Season,
  timetable: Timetable,
  partners: Partners,
) -> List<WeeklyRulings> {
  proved require is_timetable_of(timetable, season.series, season.changes)
  proved require are_partners_in(partners, season.series)
  proved require season.disruptions.all_distinct(disruption => disruption.id)

  claim result.size == season.series.size
  claim every index, by_week in result { are_rulings_on(by_week, index, timetable, season) }

  by_series = season.excuses.group_by(excuse => excuse.series)
  var log = DisruptionLog.new(season.disruptions)
  var rulings = List<WeeklyRulings>()
  for index, series in season.series {
    invariant rulings.size == index
    invariant every done, by_week in rulings { are_rulings_on(by_week, done, timetable, season) }

    excuses = excuses_for(season, index, partners.get(index), by_series)
    var by_week = WeeklyRulings()
    by_week.reserve(series.weeks())
    for week in 0..series.weeks() {
      invariant by_week.size == week
      invariant every done, ruled in by_week {
        timetable.entry(Slot { series: index, week: done }) is some(entry)
          and are_sound_rulings(ruled, entry, timetable, season)
      }

      entry = timetable.entry(Slot { series: index, week }) else panic("the series has this date")
      by_week.push(rulings_on(entry, excuses, season, timetable, edit log))
    }

    rulings.push(by_week)
  }

  rulings
}

// The excuses that may cover a series' dates.
data SeriesExcuses {
  own: [Excuse],
  partner: Size?,  // the partner's position, if it has one
  by_partner: [Excuse],
}

fn excuses_for(
  season: Season,
  index: Size,
  partner: Size?,
  by_series: Map<Id, List<Excuse>>,
) -> SeriesExcuses {
  from by_series
  proved require index < season.series.size
  proved require partner is none or (partner is some(at) and at < season.series.size)
  proved require every at, other in season.series {
    (partner == at) == are_partners(season.series[index], other)
  }

  proved require every series in season.series {
    (by_series.get(series.id) else [])
      == season.excuses.filter(excuse => excuse.series == series.id)
  }

  claim are_excuses_for(result, season.series[index], season)

  own = by_series.get(season.series[index].id) else []
  at = partner else return SeriesExcuses { own, partner, by_partner: [] }
  SeriesExcuses { own, partner, by_partner: by_series.get(season.series[at].id) else [] }
}

// A date's own rulings, and then those that its partner passes on.
fn rulings_on(
  entry: Entry,
  excuses: SeriesExcuses,
  season: Season,
  timetable: Timetable,
  edit log: DisruptionLog,
) -> List<Ruling> {
  proved require is_timetable_of(timetable, season.series, season.changes)
  proved require season.disruptions.all_distinct(disruption => disruption.id)
  proved require log.listed == season.disruptions
  proved require are_excuses_for(excuses, entry.listed, season), has_its_terms(entry)

  claim are_sound_rulings(result, entry, timetable, season)

  policy = season.rules.excuses
  own = excuses.own.filter_map(excuse => own_ruling(excuse, entry, edit log, policy))
  prove is_excused(own) == any excuse in excuses.own { covers(excuse, entry, log.listed, policy) }
  prove accepts_only_what_befell(own, entry, log.listed)

  partner = excuses.partner else return own
  week = season.series[partner].week_with(entry.date) else return own
  claimant = timetable.entry(Slot { series: partner, week }) else panic("the partner has that date")
  passed = excuses.by_partner.filter_map(
    excuse => passed_ruling(excuse, entry, claimant, edit log, policy)
  )
  prove is_excused(passed)
    == any excuse in excuses.by_partner { passes_to(entry, excuse, claimant, log.listed, policy) }
  prove accepts_only_what_befell(passed, entry, log.listed)
  own + passed
}

// The ruling on one of the series' own excuses, if it claims this date.
fn own_ruling(excuse: Excuse, entry: Entry, edit log: DisruptionLog, policy: Policy) -> Ruling? {
  proved require log.listed.all_distinct(disruption => disruption.id), has_its_terms(entry)

  claim (result?.finding == :accepted) == covers(excuse, entry, log.listed, policy)
  claim if result is some(ruling) { ruling.disruption == excuse.disruption }

  disruption = try blamed_for(entry.date, excuse, log.listed)
  finding = judge(disruption, entry, excuse.made_on, edit log, policy, cutoff: entry.date)
  Ruling { disruption: disruption.id, finding }
}

// The ruling that this date gets from its partner's excuse, if that passes on. `claimant` is the
// partner's date that goes with it. Changing that date on a later day takes nothing back. Even so,
// an excuse covers only what its disruption affected.
fn passed_ruling(
  excuse: Excuse,
  entry: Entry,
  claimant: Entry,
  edit log: DisruptionLog,
  policy: Policy,
) -> Ruling? {
  proved require log.listed.all_distinct(disruption => disruption.id)
  proved require has_its_terms(entry), has_its_terms(claimant)

  claim (result?.finding == :accepted) == passes_to(entry, excuse, claimant, log.listed, policy)
  claim if result is some(ruling) { ruling.disruption == excuse.disruption }

  disruption = try blamed_for(claimant.date, excuse, log.listed)
  if objection_to(disruption, entry, entry.date, edit log) is not none { return none }
  if not is_or_was_accepted(excuse, disruption, claimant, edit log, policy) { return none }
  Ruling { disruption: disruption.id, finding: :accepted, claimed_for: claimant.listed.id }
}

// Whether the excuse is accepted for a date that it claims, or would be from just the changes that
// were made on or before its day.
fn is_or_was_accepted(
  excuse: Excuse,
  disruption: Disruption,
  entry: Entry,
  edit log: DisruptionLog,
  policy: Policy,
) -> Bool {
  proved require log.listed.all_distinct(listed => listed.id)
  proved require has_its_terms(entry)
  proved require log.listed.has(disruption), disruption.id == excuse.disruption
  proved require excuse.from <= entry.date <= excuse.to

  claim result == covers_or_covered(excuse, entry, log.listed, policy)

  if judge(disruption, entry, excuse.made_on, edit log, policy, cutoff: entry.date) == :accepted {
    return true
  }

  if entry.changes.all(change => change.made_on <= excuse.made_on) {
    proof late_cutoff_changes_nothing(
      excuse.made_on.day_number() + 1,
      disruption,
      entry,
      log.listed,
    )
    return false
  }

  next_day = excuse.made_on.plus_days(1) else panic("a change was made on a later day")
  judge(disruption, entry, excuse.made_on, edit log, policy, cutoff: next_day) == :accepted
}

// The disruption that the excuse blames for this date, if it claims the date.
fn blamed_for(date: Date, excuse: Excuse, disruptions: [Disruption]) -> read Disruption? {
  from disruptions

  if date < excuse.from or date > excuse.to { return none }
  disruption = disruptions.first_where(listed => listed.id == excuse.disruption)
    else panic("an excuse's disruption is listed")
  disruption
}

fn judge(
  disruption: Disruption,
  entry: Entry,
  made_on: Date,
  edit log: DisruptionLog,
  policy: Policy,
  cutoff: Date,
) -> Finding {
  proved require has_its_terms(entry)

  // An excuse covers only what its disruption affected, and a sound one is never refused.
  claim (result == :accepted)
    == (befell_before(cutoff.day_number(), disruption, entry, log.listed)
      and policy.causes.has(disruption.cause)
      and made_on.day_number() <= entry.date.day_number() + policy.filing_days)

  if objection_to(disruption, entry, cutoff, edit log) is some(objection) { return objection }
  if not policy.causes.has(disruption.cause) { return :cause_not_accepted }
  if time.days_between(entry.date, made_on) > policy.filing_days { return :filed_late }
  :accepted
}

// Why no excuse can blame this disruption for this date, if there's such a reason. It goes by just
// the changes that were made before `cutoff`, which is the date itself to go by them all.
fn objection_to(
  disruption: Disruption,
  entry: Entry,
  cutoff: Date,
  edit log: DisruptionLog,
) -> Finding? {
  proved require has_its_terms(entry)

  claim (result is none) == befell_before(cutoff.day_number(), disruption, entry, log.listed)
  claim result != :accepted

  if entry.date < disruption.from or entry.date > disruption.to { return :other_dates }
  (airline, route) = entry.airline_and_route_before(cutoff)
  if not disruption.routes.includes(route) { return :other_routes }
  if not disruption.airlines.includes(airline) { return :other_airlines }

  began = log.first_day(disruption, airline, route)
  (first_airline, first_route) = entry.airline_and_route_before(min(began, cutoff))
  if not disruption.includes(first_airline, first_route) { return :changed_into_it }
  none
}
