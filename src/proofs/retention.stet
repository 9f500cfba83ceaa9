// Carries what's proved of the matching over to the report.
part of retention

// What's been proved of the evidence by the time that the standings are worked out.
spec fn is_reliable(evidence: Evidence) -> Bool {
  season = evidence.season
  timetable = evidence.timetable
  matches = evidence.matches
  is_timetable_of(timetable, season.series, season.changes)
    and evidence.holdings.size == season.series.size
    and (every index, holdings in evidence.holdings {
      are_holdings_of(holdings, season.series[index], season)
    })
    and (every slot, flight in matches.flight_of {
      is_fair(slot, flight, timetable, season.flights, season.rules.windows)
        and evidence.holdings.get(slot.series)?.get(slot.week) == :held
    })
    and has_real_contests(matches, timetable, season.flights, season.rules.windows, season.as_of)
    and every _, contest in matches.contests {
      season.series.get(contest.open_slot.series) is some(rival)
        and contest.open_slot.week < rival.weeks()
    }
}

// Each date has its own holding, and the flight that was matched to it or that it names.
spec fn follows(
  dates: [SlotDate],
  series: Size,
  holdings: [Holding],
  matches: Matching,
  named: Map<Slot, OutsideWindow>,
) -> Bool {
  dates.size == holdings.size and every week, date in dates {
    date.holding == holdings[week]
      and date.operation?.flight == matches.flight_of.get(Slot { series, week })
      and date.outside_window == named.get(Slot { series, week })
  }
}

spec fn are_holdings_of(holdings: [Holding], series: Series, season: Season) -> Bool {
  deadline = season.rules.hand_back_deadline
  holdings.size == series.weeks() and every week, holding in holdings {
    is_holding_of(holding, series.id, series.date(week), season.hand_backs, deadline)
  }
}

spec fn shows(report: Report, held: [Slot], matches: Matching) -> Bool {
  (every slot: Slot { held.has(slot) == is_held(report, slot) })
    and every slot: Slot { flight_in(report, slot) == matches.flight_of.get(slot) }
}

proof fn report_shows_matching(
  report: Report,
  holdings: [List<Holding>],
  held: [Slot],
  matches: Matching,
  named: Map<Slot, OutsideWindow>,
) {
  require report.standings.size == holdings.size
  require every index, standing in report.standings {
    follows(standing.dates, index, holdings[index], matches, named)
  }

  require every slot: Slot {
    held.has(slot) == (holdings.get(slot.series)?.get(slot.week) == :held)
  }

  require every slot, _ in matches.flight_of { held.has(slot) }
  require every slot, _ in named { held.has(slot) }

  claim shows(report, held, matches)
  claim every slot: Slot { named_in(report, slot) == named.get(slot) }
  claim every series, standing in report.standings {
    every week, date in standing.dates {
      if date.operation is some(operation) {
        matches.slot_of.get(operation.flight) is some(slot)
          and slot.series == series
          and slot.week == week
      }
    }
  }
}

proof fn report_keeps_promises(
  report: Report,
  timetable: Timetable,
  season: Season,
  held: [Slot],
  matches: Matching,
) {
  require shows(report, held, matches)
  require every flight in report.unmatched { flight < season.flights.size }
  require every flight in 0..season.flights.size {
    report.unmatched.has(flight) == not matches.slot_of.has(flight)
  }

  require every slot, flight in matches.flight_of {
    not would_move(slot, flight, timetable, held, season.flights, season.rules.windows)
  }

  require puts_punctual_first(matches, timetable, held, season.flights, season.rules.windows)
  require puts_strays_second(matches, timetable, held, season.flights, season.rules.windows)
  require leaves_no_pair(matches, timetable, held, season.flights, season.rules.windows)

  claim lists_unmatched(report, season)
  claim wastes_no_flight(report, timetable, season)
  claim moves_no_punctual_flight(report, timetable, season)
  claim credits_punctual_flights(report, timetable, season)
  claim credits_stray_flights(report, timetable, season)
}

proof fn report_names_flights(
  report: Report,
  timetable: Timetable,
  season: Season,
  held: [Slot],
  matches: Matching,
  named: Map<Slot, OutsideWindow>,
) {
  require shows(report, held, matches)
  require every slot: Slot { named_in(report, slot) == named.get(slot) }
  require lists_unmatched(report, season), wastes_no_flight(report, timetable, season)
  require every slot, _ in named { held.has(slot) and not matches.flight_of.has(slot) }
  require every slot in held {
    matches.flight_of.has(slot)
      or (timetable.get(slot) is some(series)
        and is_nearest_namesake(
          named.get(slot),
          series,
          slot.week,
          season.flights,
          report.unmatched,
        ))
  }

  claim names_nearest_flights(report, timetable, season)
  claim names_only_unused_flights(report, timetable, season)
}

proof fn report_respects_changes(report: Report, timetable: Timetable, season: Season) {
  require is_timetable_of(timetable, season.series, season.changes)
  require report.standings.size == season.series.size
  require every index, standing in report.standings { is_sound(standing, index, timetable, season) }

  claim every index, standing in report.standings {
    every date in standing.dates {
      was_changed_in_advance(date, season.series[index], season)
        and credits_its_holder(date, season.series[index], season)
    }
  }

  prove every index, standing in report.standings {
    every week, date in standing.dates {
      was_changed_in_advance(date, season.series[index], season)
        and credits_its_holder(date, season.series[index], season)
    }
  } by {
    series = season.series[index]
    if timetable.get(Slot { series: index, week }) is some(on_date) {
      date_respects_changes(
        date,
        week,
        on_date,
        series,
        mistimings(standing.dates[..week], on_date.airline, index, timetable),
        season,
      )
    }
  }
}

proof fn date_respects_changes(
  date: SlotDate,
  week: Size,
  on_date: Series,
  series: Series,
  earlier: [Bool],
  season: Season,
) {
  require is_as_changed(
    on_date,
    series,
    date.date,
    season.changes.filter(change => change.series == series.id),
  )
  require shows_change(date.changed_to, on_date, series)
  require date.outcome != :used or date.operation is not none
  require has_right_timing(date, on_date, week, earlier, season)

  claim was_changed_in_advance(date, series, season)
  claim credits_its_holder(date, series, season)

  own = season.changes.filter(change => change.series == series.id)
  prove every change in own { change.series == series.id and season.changes.has(change) }
}

proof fn report_earned_its_excuses(report: Report, timetable: Timetable, season: Season) {
  require is_timetable_of(timetable, season.series, season.changes)
  require report.standings.size == season.series.size
  require every index, standing in report.standings { is_sound(standing, index, timetable, season) }

  claim every index, standing in report.standings {
    every date in standing.dates { earned_its_excuses(date, season.series[index], season) }
  }

  prove every index, standing in report.standings {
    every week, date in standing.dates { earned_its_excuses(date, season.series[index], season) }
  } by {
    if timetable.entry(Slot { series: index, week }) is some(entry) {
      date_earned_its_excuses(date, entry, season)
    }
  }
}

proof fn date_earned_its_excuses(date: SlotDate, entry: Entry, season: Season) {
  require entry.date == date.date,
    has_its_terms(entry),
    shows_change(date.changed_to, entry.on_date, entry.listed)
  require entry.changes == season.changes.filter(change => change.series == entry.listed.id)
  require date.outcome != :excused or is_excused(date.rulings)
  require accepts_only_what_befell(date.rulings, entry, season.disruptions)

  claim earned_its_excuses(date, entry.listed, season)
}
