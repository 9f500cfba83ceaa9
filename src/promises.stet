// The terms of what `assess` promises. They restate the README's rules from the season's records,
// and no code uses them. Where one takes a series and a date, it's the series with that date's
// terms.
part of retention

spec fn has_no_twins(timetable: Timetable, season: Season) -> Bool {
  every slot: Slot {
    every other: Slot {
      if was_never_given_back(slot, season) and was_never_given_back(other, season) {
        not are_twins(slot, other, timetable)
      }
    }
  }
}

spec fn was_never_given_back(slot: Slot, season: Season) -> Bool {
  deadline = season.rules.hand_back_deadline
  season.series.get(slot.series) is some(series)
    and slot.week < series.weeks()
    and is_holding_of(:held, series.id, series.date(slot.week), season.hand_backs, deadline)
}

spec fn is_sound(standing: Standing, index: Size, timetable: Timetable, season: Season) -> Bool {
  series = season.series.get(index) else return false
  standing.id == series.id
    and accounts_for_every_date(standing, series)
    and standing.is_persistently_mistimed
      == (any date in standing.dates { date.operation?.timing == :persistent })
    and is_right(standing.decision, standing.tally, season.rules.threshold)
    and timetable.for_good(index) is some(kept)
    and shows_change(standing.changed_for_good, kept, series)
    and are_sound_dates(standing.dates, index, timetable, season)
}

spec fn are_sound_dates(
  dates: [SlotDate],
  series: Size,
  timetable: Timetable,
  season: Season,
) -> Bool {
  every week, date in dates {
    is_sound_date(date, Slot { series, week }, dates[..week], timetable, season)
  }
}

spec fn is_sound_date(
  date: SlotDate,
  slot: Slot,
  earlier_dates: [SlotDate],
  timetable: Timetable,
  season: Season,
) -> Bool {
  series = season.series.get(slot.series) else return false
  on_date = timetable.get(slot) else return false
  entry = timetable.entry(slot) else return false
  earlier = mistimings(earlier_dates, on_date.airline, slot.series, timetable)
  shows_change(date.changed_to, on_date, series)
    and accepts_only_what_befell(date.rulings, entry, season.disruptions)
    and has_right_outcome(date, on_date, has_sound_excuse(entry, timetable, season), season)
    and has_right_timing(date, on_date, slot.week, earlier, season)
    and has_right_future(date, on_date, slot.week, earlier, timetable, season)
}

// Each of the series' dates is listed once, and the five counts add up exactly to them.
spec fn accounts_for_every_date(standing: Standing, series: Series) -> Bool {
  first = series.first.day_number()
  first + 7 * (standing.dates.size - 1) == series.last.day_number()
    and (every week, date in standing.dates { date.date.day_number() == first + 7 * week })
    and is_tally_of(standing.tally, standing.dates)
}

spec fn is_tally_of(tally: Tally, dates: [SlotDate]) -> Bool {
  tally.used + tally.excused + tally.returned + tally.missed + tally.future == dates.size
    and tally.used == dates.count(date => date.outcome == :used)
    and tally.excused == dates.count(date => date.outcome == :excused)
    and tally.returned == dates.count(date => date.outcome == :returned)
    and tally.missed == dates.count(date => date.outcome == :missed)
    and tally.future == dates.count(date => date.outcome == :future)
}

// A date is returned, or else used, or else excused, just when the records say so. What's left is
// future or missed.
spec fn has_right_outcome(
  date: SlotDate,
  series: Series,
  has_excuse: Bool,
  season: Season,
) -> Bool {
  deadline = season.rules.hand_back_deadline
  is_returned = date.holding == :returned_early
  is_used = date.operation is some(operation)
    and not (operation.timing == :persistent and season.rules.wrong_time.forfeits)
  is_holding_of(date.holding, series.id, date.date, season.hand_backs, deadline)
    and (date.holding == :held or date.operation is none)
    and is_excused(date.rulings) == has_excuse
    and (date.outcome == :returned) == is_returned
    and (date.outcome == :used) == is_used
    and (date.outcome == :excused) == (not is_returned and not is_used and has_excuse)
}

// Whether each of an airline's flights on a series' first dates was mistimed, leaving out those
// that an excuse covered.
spec fn mistimings(dates: [SlotDate], airline: Str, series: Size, timetable: Timetable) -> [Bool] {
  last = dates.last() else return []
  week = dates.size - 1
  earlier = mistimings(dates[..week], airline, series, timetable)
  if timetable.get(Slot { series, week })?.airline != airline { return earlier }
  operation = last.operation else return earlier
  if operation.timing == :disrupted { earlier } else { earlier + [operation.timing != :on_time] }
}

// A flight is on time, disrupted or persistent just when the rules say so, given the earlier ones.
spec fn has_right_timing(
  date: SlotDate,
  series: Series,
  week: Size,
  earlier: [Bool],
  season: Season,
) -> Bool {
  operation = date.operation else return true
  flight = season.flights.get(operation.flight) else return false
  late = minute_of(flight.time) - due_minute(series, week)
  is_off = late.abs() > season.rules.windows.on_time_minutes
  is_plausible(flight, series, week, season.rules.windows)
    and operation.minutes_late == late
    and (operation.timing == :on_time) == not is_off
    and (operation.timing == :disrupted) == (is_off and is_excused(date.rulings))
    and (operation.timing == :persistent)
      == (is_off
        and not is_excused(date.rulings)
        and is_one_short(earlier, season.rules.wrong_time))
}

// Of the dates that aren't returned, used or excused, a held one is future while a flight could
// still count for it, or it's waiting to be rematched. All the others are missed.
spec fn has_right_future(
  date: SlotDate,
  series: Series,
  week: Size,
  earlier: [Bool],
  timetable: Timetable,
  season: Season,
) -> Bool {
  (windows, pattern) = (season.rules.windows, season.rules.wrong_time)
  gone = minute_of(season.as_of) - due_minute(series, week)
  can_be_flown = gone <= windows.on_time_minutes
    or (gone <= windows.late_minutes and not (pattern.forfeits and is_one_short(earlier, pattern)))
  if date.waits_on is some(id) {
    date.outcome == :future
      and date.holding == :held
      and not can_be_flown
      and (gone <= windows.late_minutes
        or has_plausible_flight(series, week, season.flights, windows))
      and is_being_flown(id, timetable, season)
  } else {
    (date.outcome == :future)
      == (date.outcome is :future | :missed and date.holding == :held and can_be_flown)
  }
}

// Each of the date's terms is its series' own, or from a change that was made before its day.
spec fn was_changed_in_advance(date: SlotDate, series: Series, season: Season) -> Bool {
  terms = date.changed_to else return true
  (terms.airline == series.airline or any change in season.changes {
    is_before(change, series, date) and change.airline == terms.airline
  })
    and (terms.number == series.number or any change in season.changes {
      is_before(change, series, date) and change.number == terms.number
    })
    and (terms.route == series.route or any change in season.changes {
      is_before(change, series, date) and change.route == terms.route
    })
    and (is_at(series.time, terms) or any change in season.changes {
      is_before(change, series, date) and change.time is some(clock) and is_at(clock, terms)
    })
}

spec fn is_before(change: Change, series: Series, date: SlotDate) -> Bool {
  change.series == series.id and change.made_on < date.date
}

spec fn is_at(clock: TimeOfDay, terms: Terms) -> Bool {
  clock.hour == terms.time.hour and clock.minute == terms.time.minute
}

// Going by the terms that the report shows, the date's flight is its holder's.
spec fn credits_its_holder(date: SlotDate, series: Series, season: Season) -> Bool {
  operation = date.operation else return date.outcome != :used
  season.flights.get(operation.flight)?.airline == (date.changed_to?.airline else series.airline)
}

// An excused date has an accepted excuse, and each of those blames a disruption that affected the
// terms that the report shows. The date was already in its way on an earlier day when no part of it
// had begun.
spec fn earned_its_excuses(date: SlotDate, series: Series, season: Season) -> Bool {
  airline = date.changed_to?.airline else series.airline
  route = date.changed_to?.route else series.route
  (date.outcome != :excused or is_excused(date.rulings)) and every ruling in date.rulings {
    ruling.finding != :accepted or any disruption in season.disruptions {
      disruption.id == ruling.disruption
        and affects(disruption, Series { ..series, airline, route }, date.date)
        and any day: Int {
          day < disruption.from.day_number()
            and not was_going_on(day, disruption.cause, airline, route, season.disruptions)
            and was_in_the_way(disruption, day, series, season)
        }
    }
  }
}

// The series had one of the disruption's routes, and one of its airlines, as its own or from a
// change that was made by this day.
spec fn was_in_the_way(disruption: Disruption, day: Int, series: Series, season: Season) -> Bool {
  (is_among(series.route, disruption.routes) or any change in season.changes {
    was_made_by(day, change, series) and is_among(change.route, disruption.routes)
  })
    and (is_among(series.airline, disruption.airlines) or any change in season.changes {
      was_made_by(day, change, series) and is_among(change.airline, disruption.airlines)
    })
}

spec fn was_made_by(day: Int, change: Change, series: Series) -> Bool {
  change.series == series.id and change.made_on.day_number() <= day
}

spec fn is_among(term: Code?, scope: Scope) -> Bool {
  term is some(code) and if scope is :only(codes) { codes.has(code) } else { true }
}

// Whether the series has a date whose window has had a flight in it, and is still open.
spec fn is_being_flown(id: Id, timetable: Timetable, season: Season) -> Bool {
  any index, series in season.series {
    series.id == id and any week in 0..series.weeks() {
      timetable.get(Slot { series: index, week }) is some(on_date)
        and is_open(on_date, week, season.flights, season.rules.windows, season.as_of)
    }
  }
}

spec fn is_held(report: Report, slot: Slot) -> Bool {
  report.standings.get(slot.series)?.dates.get(slot.week)?.holding == :held
}

spec fn flight_in(report: Report, slot: Slot) -> Size? {
  standing = try report.standings.get(slot.series)
  date = try standing.dates.get(slot.week)
  date.operation?.flight
}

spec fn is_own_slot(slot: Slot, flight: Int, timetable: Timetable, season: Season) -> Bool {
  is_punctual_for(slot, flight, timetable, season.flights, season.rules.windows)
}

// The flight ran on time under its own number, for a date that's still held.
spec fn was_punctual(flight: Int, report: Report, timetable: Timetable, season: Season) -> Bool {
  any slot: Slot {
    is_held(report, slot) and is_own_slot(slot, flight, timetable, season)
  }
}

spec fn is_renumbered(slot: Slot, flight: Int, timetable: Timetable, season: Season) -> Bool {
  timetable.get(slot) is some(series)
    and season.flights.get(flight) is some(flown)
    and not flown.has_number_of(series)
}

spec fn lists_unmatched(report: Report, season: Season) -> Bool {
  (every flight in report.unmatched { flight < season.flights.size })
    and every flight in 0..season.flights.size {
      report.unmatched.has(flight) == not any slot: Slot { flight_in(report, slot) == flight }
    }
}

// A held date has no flight only if none that fits it is left over, but for the spare punctual
// flights of other numbers.
spec fn wastes_no_flight(report: Report, timetable: Timetable, season: Season) -> Bool {
  every slot: Slot {
    every flight in report.unmatched {
      if is_held(report, slot)
          and flight_in(report, slot) is none
          and is_fair(slot, flight, timetable, season.flights, season.rules.windows) {
        is_renumbered(slot, flight, timetable, season)
          and was_punctual(flight, report, timetable, season)
      }
    }
  }
}

spec fn moves_no_punctual_flight(report: Report, timetable: Timetable, season: Season) -> Bool {
  every slot: Slot {
    if flight_in(report, slot) is some(flight) and is_renumbered(slot, flight, timetable, season) {
      not was_punctual(flight, report, timetable, season)
    }
  }
}

// A punctual flight has a slot that it was punctual for, unless each of those has such a flight.
spec fn credits_punctual_flights(report: Report, timetable: Timetable, season: Season) -> Bool {
  every slot: Slot {
    every flight in 0..season.flights.size {
      if is_held(report, slot) and is_own_slot(slot, flight, timetable, season) {
        (any given: Slot {
          flight_in(report, given) == flight and is_own_slot(given, flight, timetable, season)
        })
          or (flight_in(report, slot) is some(other)
            and is_own_slot(slot, other, timetable, season))
      }
    }
  }
}

// The flight fits no held date under its own number.
spec fn is_stray(flight: Size, report: Report, timetable: Timetable, season: Season) -> Bool {
  not any slot: Slot {
    is_held(report, slot)
      and fits_own_number(slot, flight, timetable, season.flights, season.rules.windows)
  }
}

spec fn is_on_time_for(slot: Slot, flight: Size, timetable: Timetable, season: Season) -> Bool {
  fits_on_time(slot, flight, timetable, season.flights, season.rules.windows)
}

// The date is vacant, and the flight fits it and was on time for it.
spec fn could_fill(
  slot: Slot,
  flight: Size,
  report: Report,
  timetable: Timetable,
  season: Season,
) -> Bool {
  is_held(report, slot)
    and is_vacant(slot, timetable, season.flights, season.rules.windows)
    and is_on_time_for(slot, flight, timetable, season)
}

// A stray flight has a vacant date that it was on time for, unless each of those has another flight
// that was on time.
spec fn credits_stray_flights(report: Report, timetable: Timetable, season: Season) -> Bool {
  every slot: Slot {
    every flight in 0..season.flights.size {
      if is_stray(flight, report, timetable, season)
          and could_fill(slot, flight, report, timetable, season) {
        (any given: Slot {
          flight_in(report, given) == flight
            and could_fill(given, flight, report, timetable, season)
        })
          or (flight_in(report, slot) is some(other)
            and is_on_time_for(slot, other, timetable, season))
      }
    }
  }
}

spec fn named_in(report: Report, slot: Slot) -> OutsideWindow? {
  standing = try report.standings.get(slot.series)
  date = try standing.dates.get(slot.week)
  date.outside_window
}

// A held date with no flight names the nearest unmatched one with its number. No other date does.
spec fn names_nearest_flights(report: Report, timetable: Timetable, season: Season) -> Bool {
  every slot: Slot {
    named = named_in(report, slot)
    if is_held(report, slot) and flight_in(report, slot) is none {
      timetable.get(slot) is some(series)
        and is_nearest_namesake(named, series, slot.week, season.flights, report.unmatched)
    } else {
      named is none
    }
  }
}

// A flight that's named really is outside that date's window, and counts toward no slot.
spec fn names_only_unused_flights(report: Report, timetable: Timetable, season: Season) -> Bool {
  every slot: Slot {
    if named_in(report, slot) is some(named) {
      not is_fair(slot, named.flight, timetable, season.flights, season.rules.windows)
        and not any other: Slot { flight_in(report, other) == named.flight }
    }
  }
}
