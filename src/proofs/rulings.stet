// What the proofs of the rulings need.
part of rulings

spec fn are_excuses_for(excuses: SeriesExcuses, series: Series, season: Season) -> Bool {
  excuses.own == season.excuses.filter(excuse => excuse.series == series.id)
    and (every at, other in season.series {
      (excuses.partner == at) == are_partners(series, other)
    })
    and if excuses.partner is some(at) {
      season.series.get(at) is some(other)
        and excuses.by_partner == season.excuses.filter(excuse => excuse.series == other.id)
    } else {
      true
    }
}

// A cutoff that comes after every change leaves none of them out.
proof fn late_cutoff_changes_nothing(
  cutoff: Int,
  disruption: Disruption,
  entry: Entry,
  disruptions: [Disruption],
) {
  require every change in entry.changes { change.made_on.day_number() < cutoff }

  claim if befell_before(cutoff, disruption, entry, disruptions) {
    befell(disruption, entry, disruptions)
  }

  date = entry.date.day_number()
  prove every first: Date {
    if was_in_scope_before(min(first.day_number(), cutoff), disruption, entry) {
      was_in_scope_before(min(first.day_number(), date), disruption, entry)
    }
  }

  prove every airline: Code {
    every route: Code {
      if had_before(airline, route, cutoff, entry.listed, entry.date, entry.changes) {
        had_before(airline, route, date, entry.listed, entry.date, entry.changes)
      }
    }
  }
}
