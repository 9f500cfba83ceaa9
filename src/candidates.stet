// Finds the flights that each slot could have used.
part of matching

// A flight that could have used a slot.
data Candidate {
  slot: Slot,
  flight: Size,
  minute: Int,  // when the flight ran
  has_own_number: Bool,
  has_own_route: Bool,
  is_on_time: Bool,
  minutes_off: Minutes,
}

fn Candidate.is_punctual(self) -> Bool { @has_own_number and @is_on_time }

// Every pair of a held slot and a flight that the rules allow, and no others.
fn eligible_candidates(
  timetable: Timetable,
  held: [Slot],
  flights: [Flight],
  windows: Windows,
) -> List<Candidate> {
  claim are_eligible(result, timetable, held, flights, windows)

  plausible = find_candidates(timetable, held, flights, windows)
  spec found = plausible

  // So the candidates alone show which flights were punctual.
  prove every flight in 0..flights.size {
    has_punctual(found, flight)
      == any own in held { is_punctual_for(own, flight, timetable, flights, windows) }
  }

  without_moves(plausible, flights.size)
}

spec fn are_eligible(
  candidates: [Candidate],
  timetable: Timetable,
  held: [Slot],
  flights: [Flight],
  windows: Windows,
) -> Bool {
  (every candidate in candidates {
    held.has(candidate.slot)
      and is_fair(candidate.slot, candidate.flight, timetable, flights, windows)
      and not would_move(candidate.slot, candidate.flight, timetable, held, flights, windows)
      and candidate.is_punctual()
        == is_punctual_for(candidate.slot, candidate.flight, timetable, flights, windows)
      and is_described(candidate, timetable, flights, windows)
  })
    and every slot in held {
      every flight in 0..flights.size {
        if is_fair(slot, flight, timetable, flights, windows) {
          offers(candidates, slot, flight)
            or would_move(slot, flight, timetable, held, flights, windows)
        }
      }
    }
}

spec fn has_punctual(candidates: [Candidate], flight: Int) -> Bool {
  any candidate in candidates { candidate.flight == flight and candidate.is_punctual() }
}

// Drops the candidates that would move a punctual flight to a slot with another number. A spare one
// may still use a slot with the same number, since it could be yesterday's flight, a day late.
fn without_moves(take candidates: List<Candidate>, flight_count: Size) -> List<Candidate> {
  claim every candidate in result {
    (old candidates).has(candidate)
      and (candidate.has_own_number or not has_punctual(old candidates, candidate.flight))
  }

  claim every candidate in old candidates {
    result.has(candidate)
      or (not candidate.has_own_number and has_punctual(old candidates, candidate.flight))
  }

  var was_punctual = List.filled(flight_count, false)
  for at, candidate in candidates {
    invariant every flight, was in was_punctual { was == has_punctual(candidates[..at], flight) }

    if candidate.is_punctual() { was_punctual[candidate.flight] = true }
  }

  candidates.retain(candidate => candidate.has_own_number or not was_punctual[candidate.flight])
  candidates
}

// The candidates' order settles ties, so it mustn't depend on the order of the input. Their slots
// are in order of priority, which is by their series' id and then earliest first.
fn find_candidates(
  timetable: Timetable,
  held: [Slot],
  flights: [Flight],
  windows: Windows,
) -> List<Candidate> {
  claim every candidate in result {
    held.has(candidate.slot)
      and is_fair(candidate.slot, candidate.flight, timetable, flights, windows)
  }

  claim every candidate in result { is_described(candidate, timetable, flights, windows) }
  claim every slot in held { has_all_for(result, slot, timetable, flights, windows) }

  log = FlightLog.new(flights, List.filled_by(flights.size, index => index))
  var candidates = List<Candidate>()
  slots = held.sorted_by(slot => (timetable.listed[slot.series].id[..], slot.week))
  for at, slot in slots {
    invariant every done in 0..at {
      has_all_for(candidates, slots[done], timetable, flights, windows)
    }

    on_date = timetable.on(slot)
    near = log.near(on_date, slot.week, windows)
    prove every index in 0..flights.size {
      if is_fair(slot, index, timetable, flights, windows) { near.has(index) }
    }

    for index in near {
      invariant every done in 0..at {
        has_all_for(candidates, slots[done], timetable, flights, windows)
      }

      flight = flights[index]
      if not can_use(flight, on_date, slot.week, windows) { continue }

      late = flight.minutes_late(on_date, slot.week)
      candidates.push(Candidate {
        slot,
        flight: index,
        minute: minute_of(flight.time),
        has_own_number: flight.has_number_of(on_date),
        has_own_route: flight.route == on_date.route,
        is_on_time: windows.is_on_time(late),
        minutes_off: late.abs(),
      })
    }
  }

  candidates
}

// Whether a flight could be the one that used this week's slot.
fn can_use(flight: Flight, series: Series, week: Size, windows: Windows) -> Bool {
  claim result == is_plausible(flight, series, week, windows)

  late = flight.minutes_late(series, week)
  is_renumbered = flight.route == series.route and late.abs() <= windows.renumbered_minutes
  flight.airline == series.airline
    and flight.movement == series.movement
    and -windows.early_minutes <= late <= windows.late_minutes
    and (flight.has_number_of(series) or is_renumbered)
}

spec fn offers(candidates: [Candidate], slot: Slot, flight: Int) -> Bool {
  any candidate in candidates { candidate.slot == slot and candidate.flight == flight }
}

// Every flight that could use the slot is a candidate for it.
spec fn has_all_for(
  candidates: [Candidate],
  slot: Slot,
  timetable: Timetable,
  flights: [Flight],
  windows: Windows,
) -> Bool {
  every flight in 0..flights.size {
    if is_fair(slot, flight, timetable, flights, windows) { offers(candidates, slot, flight) }
  }
}

spec fn is_described(
  candidate: Candidate,
  timetable: Timetable,
  flights: [Flight],
  windows: Windows,
) -> Bool {
  timetable.get(candidate.slot) is some(on_date)
    and flights.get(candidate.flight) is some(flight)
    and candidate.has_own_number == flight.has_number_of(on_date)
    and candidate.is_on_time
      == ((minute_of(flight.time) - due_minute(on_date, candidate.slot.week)).abs()
        <= windows.on_time_minutes)
}
