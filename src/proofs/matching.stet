// Shows that the first two rounds of matching keep their promises to punctual and stray flights.
part of matching

proof fn punctual_go_first(
  first: Matching,
  punctual: [Candidate],
  candidates: [Candidate],
  timetable: Timetable,
  held: [Slot],
  flights: [Flight],
  windows: Windows,
) {
  require are_eligible(candidates, timetable, held, flights, windows)
  require punctual == candidates.filter(candidate => candidate.is_punctual())
  require every slot, flight in first.flight_of { offers(punctual, slot, flight) }
  require every candidate in punctual { not first.has_room_for(candidate) }

  claim every slot, flight in first.flight_of {
    held.has(slot) and is_punctual_for(slot, flight, timetable, flights, windows)
  }

  claim puts_punctual_first(first, timetable, held, flights, windows)

  prove every slot in held {
    every flight in 0..flights.size {
      if is_punctual_for(slot, flight, timetable, flights, windows) {
        is_punctually_matched(first, slot, flight, timetable, flights, windows)
      }
    }
  } by {
    prove offers(candidates, slot, flight)
  }
}

// The strays are the candidates that were on time, and share no slot or flight with one that has
// its own number.
spec fn are_strays_among(strays: [Candidate], candidates: [Candidate]) -> Bool {
  every candidate: Candidate {
    strays.has(candidate)
      == (candidates.has(candidate) and candidate.is_on_time and not any own in candidates {
        own.has_own_number and (own.slot == candidate.slot or own.flight == candidate.flight)
      })
  }
}

// So the candidates alone show which flights are stray, and which slots are vacant.
proof fn strays_are_as_promised(
  strays: [Candidate],
  candidates: [Candidate],
  timetable: Timetable,
  held: [Slot],
  flights: [Flight],
  windows: Windows,
) {
  require are_strays_among(strays, candidates)
  require are_eligible(candidates, timetable, held, flights, windows)

  claim offers_just_strays(strays, timetable, held, flights, windows)
}

spec fn offers_just_strays(
  strays: [Candidate],
  timetable: Timetable,
  held: [Slot],
  flights: [Flight],
  windows: Windows,
) -> Bool {
  (every stray in strays {
    is_stray_for(stray.slot, stray.flight, timetable, held, flights, windows)
  })
    and every slot in held {
      every flight in 0..flights.size {
        if is_stray_for(slot, flight, timetable, held, flights, windows) {
          offers(strays, slot, flight)
        }
      }
    }
}

// The first round takes no stray flight or vacant slot, and the last one undoes no pair.
proof fn strays_stay_put(
  first: Matching,
  second: Matching,
  last: Matching,
  strays: [Candidate],
  timetable: Timetable,
  held: [Slot],
  flights: [Flight],
  windows: Windows,
) {
  require offers_just_strays(strays, timetable, held, flights, windows)
  require every slot, flight in first.flight_of {
    held.has(slot) and fits_own_number(slot, flight, timetable, flights, windows)
  }

  require every slot, flight in second.flight_of {
    first.flight_of.get(slot) == flight or offers(strays, slot, flight)
  }

  require every stray in strays { not second.has_room_for(stray) }
  require every slot, flight in second.flight_of { last.flight_of.get(slot) == flight }

  claim puts_strays_second(last, timetable, held, flights, windows)
}
