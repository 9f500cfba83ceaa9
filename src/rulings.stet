// Tests an airline's excuse against the disruption that it blames.
part proofs/rulings

import time { Date }
import ./changes { had_before }
import ./excuses { Disruption, Excuse, Finding, Policy, Ruling, is_excused }
import ./schedule { Code }
import ./soundness {
  befell, accepts_only_what_befell, befell_before, covers, covers_or_covered, passes_to,
  was_in_scope_before,
}
import ./spells { DisruptionLog }
import ./timetable { Entry, has_its_terms }

// Why no excuse can blame this disruption for this date, if there's such a reason. It goes by just
// the changes that were made before `cutoff`, which is the date itself to go by them all.
fn objection_to(
  disruption: Disruption,
  entry: Entry,
  cutoff: Date,
  edit log: DisruptionLog,
) -> Finding? {
  proved require has_its_terms(entry)

  claim (result is none) == befell_before(cutoff.day_number(), disruption, entry, log.listed)
  claim result != :accepted

  if entry.date < disruption.from or entry.date > disruption.to { return :other_dates }
  (airline, route) = entry.airline_and_route_before(cutoff)
  if not disruption.routes.includes(route) { return :other_routes }
  if not disruption.airlines.includes(airline) { return :other_airlines }

  began = log.first_day(disruption, airline, route)
  (first_airline, first_route) = entry.airline_and_route_before(min(began, cutoff))
  if not disruption.includes(first_airline, first_route) { return :changed_into_it }
  none
}

fn judge(
  disruption: Disruption,
  entry: Entry,
  made_on: Date,
  edit log: DisruptionLog,
  policy: Policy,
  cutoff: Date,
) -> Finding {
  proved require has_its_terms(entry)

  // An excuse covers only what its disruption affected, and a sound one is never refused.
  claim (result == :accepted)
    == (befell_before(cutoff.day_number(), disruption, entry, log.listed)
      and policy.causes.has(disruption.cause)
      and made_on.day_number() <= entry.date.day_number() + policy.filing_days)

  if objection_to(disruption, entry, cutoff, edit log) is some(objection) { return objection }
  if not policy.causes.has(disruption.cause) { return :cause_not_accepted }
  if time.days_between(entry.date, made_on) > policy.filing_days { return :filed_late }
  :accepted
}

// The disruption that the excuse blames for this date, if it claims the date.
fn blamed_for(date: Date, excuse: Excuse, disruptions: [Disruption]) -> read Disruption? {
  from disruptions

  if date < excuse.from or date > excuse.to { return none }
  disruption = disruptions.first_where(listed => listed.id == excuse.disruption)
    else panic("an excuse's disruption is listed")
  disruption
}

// The ruling on one of the series' own excuses, if it claims this date.
fn own_ruling(excuse: Excuse, entry: Entry, edit log: DisruptionLog, policy: Policy) -> Ruling? {
  proved require log.listed.all_distinct(disruption => disruption.id), has_its_terms(entry)

  claim (result?.finding == :accepted) == covers(excuse, entry, log.listed, policy)
  claim if result is some(ruling) { ruling.disruption == excuse.disruption }

  disruption = try blamed_for(entry.date, excuse, log.listed)
  finding = judge(disruption, entry, excuse.made_on, edit log, policy, cutoff: entry.date)
  Ruling { disruption: disruption.id, finding }
}

// Whether the excuse is accepted for a date that it claims, or would be from just the changes that
// were made on or before its day.
fn is_or_was_accepted(
  excuse: Excuse,
  disruption: Disruption,
  entry: Entry,
  edit log: DisruptionLog,
  policy: Policy,
) -> Bool {
  proved require log.listed.all_distinct(listed => listed.id)
  proved require has_its_terms(entry)
  proved require log.listed.has(disruption), disruption.id == excuse.disruption
  proved require excuse.from <= entry.date <= excuse.to

  claim result == covers_or_covered(excuse, entry, log.listed, policy)

  if judge(disruption, entry, excuse.made_on, edit log, policy, cutoff: entry.date) == :accepted {
    return true
  }

  if entry.changes.all(change => change.made_on <= excuse.made_on) {
    proof late_cutoff_changes_nothing(
      excuse.made_on.day_number() + 1,
      disruption,
      entry,
      log.listed,
    )
    return false
  }

  next_day = excuse.made_on.plus_days(1) else panic("a change was made on a later day")
  judge(disruption, entry, excuse.made_on, edit log, policy, cutoff: next_day) == :accepted
}

// The ruling that this date gets from its partner's excuse, if that passes on. `claimant` is the
// partner's date that goes with it. Changing that date on a later day takes nothing back. Even so,
// an excuse covers only what its disruption affected.
fn passed_ruling(
  excuse: Excuse,
  entry: Entry,
  claimant: Entry,
  edit log: DisruptionLog,
  policy: Policy,
) -> Ruling? {
  proved require log.listed.all_distinct(disruption => disruption.id)
  proved require has_its_terms(entry), has_its_terms(claimant)

  claim (result?.finding == :accepted) == passes_to(entry, excuse, claimant, log.listed, policy)
  claim if result is some(ruling) { ruling.disruption == excuse.disruption }

  disruption = try blamed_for(claimant.date, excuse, log.listed)
  if objection_to(disruption, entry, entry.date, edit log) is not none { return none }
  if not is_or_was_accepted(excuse, disruption, claimant, edit log, policy) { return none }
  Ruling { disruption: disruption.id, finding: :accepted, claimed_for: claimant.listed.id }
}

// Judges each of a series' excuses that claims this date. Their disruptions have to be listed.
pub fn rulings_on(
  entry: Entry,
  claimed: [Excuse],
  edit log: DisruptionLog,
  policy: Policy,
) -> List<Ruling> {
  proved require log.listed.all_distinct(disruption => disruption.id), has_its_terms(entry)

  claim is_excused(result) == any excuse in claimed { covers(excuse, entry, log.listed, policy) }
  claim accepts_only_what_befell(result, entry, log.listed)

  claimed.filter_map(excuse => own_ruling(excuse, entry, edit log, policy))
}

// The excuses that this date gets from the partner's date that goes with it.
pub fn passed_to(
  entry: Entry,
  claimant: Entry,
  claimed: [Excuse],
  edit log: DisruptionLog,
  policy: Policy,
) -> List<Ruling> {
  proved require log.listed.all_distinct(disruption => disruption.id)
  proved require has_its_terms(entry), has_its_terms(claimant)

  claim is_excused(result)
    == any excuse in claimed { passes_to(entry, excuse, claimant, log.listed, policy) }
  claim accepts_only_what_befell(result, entry, log.listed)

  claimed.filter_map(excuse => passed_ruling(excuse, entry, claimant, edit log, policy))
}
