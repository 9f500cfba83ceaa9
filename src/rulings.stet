// Tests an airline's excuse against the disruption that it blames.
part proofs/rulings

import time { Date }
import ./changes { had_before }
import ./excuses { Disruption, Excuse, Finding, Policy, Ruling, is_excused }
import ./schedule { Code }
import ./soundness {
  befell, accepts_only_what_befell, befell_before, covers, covers_or_covered, passes_to,
  was_in_scope_before,
}
import ./spells { DisruptionLog }
import ./timetable { Entry, has_its_terms }

// Why no excuse can blame this disruption for this date, if there's such a reason. It goes by just
// the changes that were made before `cutoff`, which is the date itself to go by them all.
fn objection_to(
  disruption: Disruption,
  entry: Entry,
  cutoff: Date,
  edit log: DisruptionLog,
) -> Finding? {
  proved require has_its_terms(entry)

  claim (result is none) == befell_before(cutoff.day_number(), disruption, entry, log.listed)
  claim result != :accepted

  if entry.date < disruption.from or entry.date > disruption.to { return :other_dates }
  (airline, route) = entry.airline_and_route_before(cutoff)
  if not disruption.routes.includes(route) { return :other_routes }
  if not disruption.airlines.includes(airline) { return :other_airlines }

  began = log.first_day(disruption, airline, route)
  (first_airline, first_route) = entry.airline_and_route_before(min(began, cutoff))
  if not disruption.includes(first_airline, first_route) { return :changed_into_it }
  none
}

fn judge(
  disruption: Disruption,
  entry: Entry,
  made_on: Date,
  edit log: DisruptionLog,
  policy: Policy,
  cutoff: Date,
) -> Finding {
  proved require has_its_terms(entry)

  // An excuse covers only what its disruption affected, and a sound one is never refused.
  claim (result == :accepted)
    == (befell_before(cutoff.day_number(), disruption, entry, log.listed)
      and policy.causes.has(disruption.cause)
      and made_on.day_number() <= entry.date.day_number() + policy.filing_days)

  if objection_to(disruption, entry, cutoff, edit log) is some(objection) { return objection }
  if not policy.causes.has(disruption.cause) { return :cause_not_accepted }
  if time.days_between(entry.date, made_on) > policy.filing_days { return :filed_late }
  :accepted
}

// Judges each of a series' excuses that claims this date. Their disruptions have to be listed.
pub fn rulings_on(
  entry: Entry,
  claimed: [Excuse],
  edit log: DisruptionLog,
  policy: Policy,
) -> List<Ruling> {
  proved require log.listed.all_distinct(disruption => disruption.id)
  proved require has_its_terms(entry)

  claim is_excused(result) == any excuse in claimed { covers(excuse, entry, log.listed, policy) }

  claim accepts_only_what_befell(result, entry, log.listed)

  var rulings = List<Ruling>()
  for index, excuse in claimed {
    invariant is_excused(rulings)
      == any done in 0..index { covers(claimed[done], entry, log.listed, policy) }

    if entry.date < excuse.from or entry.date > excuse.to { continue }
    disruption = excuse.blames(log.listed)
    finding = judge(disruption, entry, excuse.made_on, edit log, policy, cutoff: entry.date)
    rulings.push(Ruling { disruption: disruption.id, finding })
  }

  rulings
}

// Whether the excuse is accepted for a date that it claims, or would be from just the changes that
// were made on or before its day.
fn is_or_was_accepted(
  excuse: Excuse,
  disruption: Disruption,
  entry: Entry,
  edit log: DisruptionLog,
  policy: Policy,
) -> Bool {
  proved require log.listed.all_distinct(listed => listed.id)
  proved require has_its_terms(entry)
  proved require log.listed.has(disruption), disruption.id == excuse.disruption
  proved require excuse.from <= entry.date <= excuse.to

  claim result == covers_or_covered(excuse, entry, log.listed, policy)

  if judge(disruption, entry, excuse.made_on, edit log, policy, cutoff: entry.date) == :accepted {
    return true
  }

  if entry.changes.all(change => change.made_on <= excuse.made_on) {
    proof late_cutoff_changes_nothing(
      excuse.made_on.day_number() + 1,
      disruption,
      entry,
      log.listed,
    )
    return false
  }

  next_day = excuse.made_on.plus_days(1) else panic("a change was made on a later day")
  judge(disruption, entry, excuse.made_on, edit log, policy, cutoff: next_day) == :accepted
}

// The excuses that this date gets from the partner's date that goes with it, which is `claimant`.
// Changing that date on a later day takes none back. Even so, an excuse covers only what its
// disruption affected.
pub fn passed_to(
  entry: Entry,
  claimant: Entry,
  claimed: [Excuse],
  edit log: DisruptionLog,
  policy: Policy,
) -> List<Ruling> {
  proved require log.listed.all_distinct(disruption => disruption.id)
  proved require has_its_terms(entry), has_its_terms(claimant)

  claim is_excused(result)
    == any excuse in claimed { passes_to(entry, excuse, claimant, log.listed, policy) }
  claim accepts_only_what_befell(result, entry, log.listed)

  var rulings = List<Ruling>()
  for excuse in claimed {
    if claimant.date < excuse.from or claimant.date > excuse.to { continue }
    disruption = excuse.blames(log.listed)
    if objection_to(disruption, entry, entry.date, edit log) is none
        and is_or_was_accepted(excuse, disruption, claimant, edit log, policy) {
      claimed_for = claimant.listed.id
      rulings.push(Ruling { disruption: disruption.id, finding: :accepted, claimed_for })
    }
  }

  rulings
}
