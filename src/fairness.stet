// The terms of what the matcher promises. Only claims use them. Where one takes a series and a
// week, it's the series as it stands on that date.
part of matching

// The flight is the series' airline's, in its direction and in its window. It has the series'
// number, or else is on its route and within the narrower limit for another number.
pub spec fn is_plausible(flight: Flight, series: Series, week: Size, windows: Windows) -> Bool {
  (minute, due) = (minute_of(flight.time), due_minute(series, week))
  is_near = due - windows.renumbered_minutes <= minute <= due + windows.renumbered_minutes
  flight.airline == series.airline
    and flight.movement == series.movement
    and (flight.has_number_of(series) or (flight.route == series.route and is_near))
    and due - windows.early_minutes <= minute <= due + windows.late_minutes
}

pub spec fn is_fair(
  slot: Slot,
  flight: Size,
  timetable: Timetable,
  flights: [Flight],
  windows: Windows,
) -> Bool {
  timetable.get(slot) is some(on_date)
    and flight < flights.size
    and is_plausible(flights[flight], on_date, slot.week, windows)
}

// The flight ran on time for this week's slot, under the series' own number.
pub spec fn is_punctual(flight: Flight, series: Series, week: Size, windows: Windows) -> Bool {
  flight.airline == series.airline
    and flight.movement == series.movement
    and flight.has_number_of(series)
    and (minute_of(flight.time) - due_minute(series, week)).abs() <= windows.on_time_minutes
}

pub spec fn is_punctual_for(
  slot: Slot,
  flight: Int,
  timetable: Timetable,
  flights: [Flight],
  windows: Windows,
) -> Bool {
  timetable.get(slot) is some(on_date)
    and flights.get(flight) is some(flown)
    and is_punctual(flown, on_date, slot.week, windows)
}

// The flight was punctual for a held slot, and this slot has another number.
pub spec fn would_move(
  slot: Slot,
  flight: Int,
  timetable: Timetable,
  held: [Slot],
  flights: [Flight],
  windows: Windows,
) -> Bool {
  timetable.get(slot) is some(on_date)
    and flights.get(flight) is some(flown)
    and not flown.has_number_of(on_date)
    and any own in held { is_punctual_for(own, flight, timetable, flights, windows) }
}

// The flight has a slot that it was punctual for, or else the slot has a punctual flight.
pub spec fn is_punctually_matched(
  matching: Matching,
  slot: Slot,
  flight: Size,
  timetable: Timetable,
  flights: [Flight],
  windows: Windows,
) -> Bool {
  (matching.slot_of.get(flight) is some(given)
      and is_punctual_for(given, flight, timetable, flights, windows))
    or (matching.flight_of.get(slot) is some(other)
      and is_punctual_for(slot, other, timetable, flights, windows))
}

pub spec fn puts_punctual_first(
  matching: Matching,
  timetable: Timetable,
  held: [Slot],
  flights: [Flight],
  windows: Windows,
) -> Bool {
  every slot in held {
    every flight in 0..flights.size {
      if is_punctual_for(slot, flight, timetable, flights, windows) {
        is_punctually_matched(matching, slot, flight, timetable, flights, windows)
      }
    }
  }
}

pub spec fn fits_own_number(
  slot: Slot,
  flight: Size,
  timetable: Timetable,
  flights: [Flight],
  windows: Windows,
) -> Bool {
  is_fair(slot, flight, timetable, flights, windows)
    and timetable.get(slot) is some(on_date)
    and flights[flight].has_number_of(on_date)
}

// No flight fits the slot under the series' own number.
pub spec fn is_vacant(
  slot: Slot,
  timetable: Timetable,
  flights: [Flight],
  windows: Windows,
) -> Bool {
  not any flight in 0..flights.size { fits_own_number(slot, flight, timetable, flights, windows) }
}

// The flight fits the slot, and was on time for it, under whatever number.
pub spec fn fits_on_time(
  slot: Slot,
  flight: Size,
  timetable: Timetable,
  flights: [Flight],
  windows: Windows,
) -> Bool {
  is_fair(slot, flight, timetable, flights, windows)
    and timetable.get(slot) is some(on_date)
    and (minute_of(flights[flight].time) - due_minute(on_date, slot.week)).abs()
      <= windows.on_time_minutes
}

// The flight is stray, the slot is held and vacant, and the flight was on time for it.
pub spec fn is_stray_for(
  slot: Slot,
  flight: Size,
  timetable: Timetable,
  held: [Slot],
  flights: [Flight],
  windows: Windows,
) -> Bool {
  held.has(slot)
    and is_vacant(slot, timetable, flights, windows)
    and fits_on_time(slot, flight, timetable, flights, windows)
    and not any own in held { fits_own_number(own, flight, timetable, flights, windows) }
}

pub spec fn puts_strays_second(
  matching: Matching,
  timetable: Timetable,
  held: [Slot],
  flights: [Flight],
  windows: Windows,
) -> Bool {
  every slot in held {
    every flight in 0..flights.size {
      if is_stray_for(slot, flight, timetable, held, flights, windows) {
        (matching.slot_of.get(flight) is some(given)
            and is_stray_for(given, flight, timetable, held, flights, windows))
          or (matching.flight_of.get(slot) is some(other)
            and is_stray_for(slot, other, timetable, held, flights, windows))
      }
    }
  }
}

pub spec fn leaves_no_pair(
  matching: Matching,
  timetable: Timetable,
  held: [Slot],
  flights: [Flight],
  windows: Windows,
) -> Bool {
  every slot in held {
    every flight in 0..flights.size {
      if is_fair(slot, flight, timetable, flights, windows) {
        matching.flight_of.has(slot)
          or matching.slot_of.has(flight)
          or would_move(slot, flight, timetable, held, flights, windows)
      }
    }
  }
}

pub spec fn has_plausible_flight(
  series: Series,
  week: Size,
  flights: [Flight],
  windows: Windows,
) -> Bool {
  any flight in flights { is_plausible(flight, series, week, windows) }
}

// The slot's window has had a flight in it, and hasn't closed.
pub spec fn is_open(
  series: Series,
  week: Size,
  flights: [Flight],
  windows: Windows,
  as_of: Moment,
) -> Bool {
  has_plausible_flight(series, week, flights, windows)
    and minute_of(as_of) <= due_minute(series, week) + windows.late_minutes
}

// A slot only waits if there's a flight that it could be given, and only on an open slot.
pub spec fn has_real_contests(
  matching: Matching,
  timetable: Timetable,
  flights: [Flight],
  windows: Windows,
  as_of: Moment,
) -> Bool {
  every slot, contest in matching.contests {
    timetable.get(slot) is some(on_date)
      and has_plausible_flight(on_date, slot.week, flights, windows)
      and timetable.get(contest.open_slot) is some(rival)
      and is_open(rival, contest.open_slot.week, flights, windows, as_of)
  }
}

// The flight has the series' airline, number and movement, and ran within 720 minutes of the slot.
pub spec fn is_namesake(flight: Flight, series: Series, week: Size) -> Bool {
  flight.airline == series.airline
    and flight.movement == series.movement
    and flight.has_number_of(series)
    and (minute_of(flight.time) - due_minute(series, week)).abs() <= 720
}

// Whether it's the nearest of the slot's unmatched namesakes, and the earlier on a tie. It's none
// just when there aren't any.
pub spec fn is_nearest_namesake(
  named: OutsideWindow?,
  series: Series,
  week: Size,
  flights: [Flight],
  unmatched: [Size],
) -> Bool {
  nearest = named else return every index in unmatched {
    not (flights.get(index) is some(other) and is_namesake(other, series, week))
  }

  unmatched.has(nearest.flight)
    and flights.get(nearest.flight) is some(flight)
    and is_namesake(flight, series, week)
    and nearest.minutes_late == minute_of(flight.time) - due_minute(series, week)
    and every index in unmatched {
      if flights.get(index) is some(other) and is_namesake(other, series, week) {
        late = minute_of(other.time) - due_minute(series, week)
        nearest.minutes_late.abs() < late.abs()
          or (nearest.minutes_late.abs() == late.abs() and nearest.minutes_late <= late)
      }
    }
}
