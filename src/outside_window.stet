// Finds the flight that was probably meant for a slot, but ran too early or too late to use it.
part of matching

// An unmatched flight, by its position in the season's flights. It counts toward no slot.
pub data OutsideWindow { flight: Size, minutes_late: Int }

// How far from its slot, either way, a flight can be and still be named.
const max_minutes_off = 720

// The flight that each of these slots names, if it has one. Several may name the same flight.
pub fn name_unmatched(
  timetable: Timetable,
  slots: [Slot],
  flights: [Flight],
  unmatched: [Size],
) -> Map<Slot, OutsideWindow> {
  proved require every index in unmatched { index < flights.size }

  claim every slot, _ in result { slots.has(slot) }
  claim every slot in slots {
    timetable.get(slot) is some(on_date)
      and is_nearest_namesake(result.get(slot), on_date, slot.week, flights, unmatched)
  }

  log = FlightLog.new(flights, unmatched)
  var named = Map<Slot, OutsideWindow>()
  for slot in slots {
    if log.nearest(timetable.on(slot), slot.week) is some(nearest) { named[slot] = nearest }
  }

  named
}

// Of the flights with this series' number, the nearest to the slot, and the earlier on a tie.
fn FlightLog.nearest(self, series: Series, week: Size) -> OutsideWindow? {
  claim every flights: [Flight] {
    every positions: [Size] {
      if logs_all(@alike, flights, positions) and logs_only(@alike, flights, positions) {
        is_nearest_namesake(result, series, week, flights, positions)
      }
    }
  }

  [by_number, _] = likenesses(series.airline, series.movement, series.number, series.route)
  entries = try @alike.get(by_number)
  due = series.due(week)
  next = entries.partition_point(entry => entry.minute < due)

  // Only the flights on either side of the slot's time can be the nearest.
  neighbors = entries[max(next - 1, 0)..min(next + 1, entries.size)]
  nearest = try neighbors.min_by(entry => (entry.minute - due).abs())
  minutes_late = nearest.minute - due
  if minutes_late.abs() > max_minutes_off { return none }
  OutsideWindow { flight: nearest.flight, minutes_late }
}
