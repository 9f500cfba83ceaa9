// Tests an airline's excuse against the disruption that it blames.
import time { Date }
import ./changes { airline_and_route_before, as_changed, is_as_changed }
import ./excuses { Disruption, Excuse, Finding, Policy, Ruling, is_excused }
import ./soundness { accepts_only_what_befell, befell, covered_when_made, covers, passes_to }
import ./spells { DisruptionLog }
import ./timetable { Entry }

// Why no excuse can blame this disruption for this date, if there's such a reason.
fn objection_to(disruption: Disruption, entry: Entry, edit log: DisruptionLog) -> Finding? {
  claim (result is none) == befell(disruption, entry, log.listed)
  claim result != :accepted

  if entry.date < disruption.from or entry.date > disruption.to { return :other_dates }
  if not disruption.routes.includes(entry.on_date.route) { return :other_routes }
  if not disruption.airlines.includes(entry.on_date.airline) { return :other_airlines }

  first = log.first_day(disruption, entry.on_date)
  (airline, route) = airline_and_route_before(first, entry.listed, entry.date, entry.changes)
  if not disruption.routes.includes(route) { return :changed_into_it }
  if not disruption.airlines.includes(airline) { return :changed_into_it }
  none
}

pub fn judge(
  disruption: Disruption,
  entry: Entry,
  made_on: Date,
  edit log: DisruptionLog,
  policy: Policy,
) -> Finding {
  // An excuse covers only what its disruption affected, and a sound one is never refused.
  claim (result == :accepted)
    == (befell(disruption, entry, log.listed)
      and policy.causes.has(disruption.cause)
      and made_on.day_number() <= entry.date.day_number() + policy.filing_days)

  if objection_to(disruption, entry, edit log) is some(objection) { return objection }
  if not policy.causes.has(disruption.cause) { return :cause_not_accepted }
  if time.days_between(entry.date, made_on) > policy.filing_days { return :filed_late }
  :accepted
}

// Judges each of a series' excuses that claims this date. Their disruptions have to be listed.
pub fn rulings_on(
  entry: Entry,
  claimed: [Excuse],
  edit log: DisruptionLog,
  policy: Policy,
) -> List<Ruling> {
  proved require log.listed.all_distinct(disruption => disruption.id)

  claim is_excused(result) == any excuse in claimed { covers(excuse, entry, log.listed, policy) }

  claim accepts_only_what_befell(result, entry, log.listed)

  var rulings = List<Ruling>()
  for index, excuse in claimed {
    invariant is_excused(rulings)
      == any done in 0..index { covers(claimed[done], entry, log.listed, policy) }

    if entry.date < excuse.from or entry.date > excuse.to { continue }
    disruption = excuse.blames(log.listed)
    finding = judge(disruption, entry, excuse.made_on, edit log, policy)
    rulings.push(Ruling { disruption: disruption.id, finding })
  }

  rulings
}

// Whether the excuse is accepted for a date that it claims, or would be from just the changes that
// were made on or before its day.
fn is_or_was_accepted(
  excuse: Excuse,
  disruption: Disruption,
  entry: Entry,
  edit log: DisruptionLog,
  policy: Policy,
) -> Bool {
  proved require log.listed.all_distinct(listed => listed.id)
  proved require is_as_changed(entry.on_date, entry.listed, entry.date, entry.changes)
  proved require log.listed.has(disruption), disruption.id == excuse.disruption
  proved require excuse.from <= entry.date <= excuse.to

  claim result
    == (covers(excuse, entry, log.listed, policy)
      or covered_when_made(excuse, entry, log.listed, policy))

  if judge(disruption, entry, excuse.made_on, edit log, policy) == :accepted { return true }
  if entry.changes.all(change => change.made_on <= excuse.made_on) { return false }

  changes = entry.changes.filter(change => change.made_on <= excuse.made_on)
  on_date = as_changed(entry.listed, entry.date, changes)
  judge(disruption, Entry { ..entry, on_date, changes }, excuse.made_on, edit log, policy)
    == :accepted
}

// The excuses that this date gets from the partner's date that goes with it, which is `claimant`.
// Changing that date on a later day takes none back. Even so, an excuse covers only what its
// disruption affected.
pub fn passed_to(
  entry: Entry,
  claimant: Entry,
  claimed: [Excuse],
  edit log: DisruptionLog,
  policy: Policy,
) -> List<Ruling> {
  proved require log.listed.all_distinct(disruption => disruption.id)
  proved require is_as_changed(claimant.on_date, claimant.listed, claimant.date, claimant.changes)

  claim is_excused(result)
    == any excuse in claimed { passes_to(entry, excuse, claimant, log.listed, policy) }
  claim accepts_only_what_befell(result, entry, log.listed)

  var rulings = List<Ruling>()
  for excuse in claimed {
    if claimant.date < excuse.from or claimant.date > excuse.to { continue }
    disruption = excuse.blames(log.listed)
    if objection_to(disruption, entry, edit log) is none
        and is_or_was_accepted(excuse, disruption, claimant, edit log, policy) {
      claimed_for = claimant.listed.id
      rulings.push(Ruling { disruption: disruption.id, finding: :accepted, claimed_for })
    }
  }

  rulings
}
