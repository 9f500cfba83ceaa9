// Decides which flight used which slot.
part candidates, choosing, contests, fairness, flight_log, outside_window, ties, proofs/matching

import graph
import json { Json }
import ./schedule { Flight, Movement, Series, Slot, due_minute, minute_of, plain_number }
import ./timetable { Timetable }

// A week later, the series' next slot is due.
const week_minutes = 7 * 24 * 60

pub type Minutes = Int where 0 <= it <= week_minutes

// How far from its slot's time a flight may be.
pub data Windows {
  on_time_minutes: Minutes = 30,  // either way, and still be punctual
  early_minutes: Minutes = 180,
  late_minutes: Minutes = 1080,
  renumbered_minutes: Minutes = 120,  // either way, if it has another flight number
}
  where on_time_minutes <= min(early_minutes, late_minutes),
    "`on_time_minutes` can't be more than `early_minutes` or `late_minutes`"

Windows is Json

pub fn Windows.is_on_time(self, minutes_late: Int) -> Bool {
  -@on_time_minutes <= minutes_late <= @on_time_minutes
}

// A flight is known by its position in the list of flights.
pub type Matching {
  pub readonly flight_of: Map<Slot, Size> = Map(),
  pub readonly slot_of: Map<Size, Slot> = Map(),
  pub readonly contests: Map<Slot, Contest> = Map(),
}
  // One takeoff or landing counts toward at most one slot.
  claim every slot, flight in @flight_of { @slot_of.get(flight) == slot }
  claim every flight, slot in @slot_of { @flight_of.get(slot) == flight }

fn Matching.pair(edit self, slot: Slot, flight: Size) {
  require not @flight_of.has(slot), not @slot_of.has(flight)

  @flight_of[slot] = flight
  @slot_of[flight] = slot
}

// Matches flights to the slots in `held`, in three rounds.
//
// Flights that ran on time under their own numbers go first, then stray ones that were on time for
// vacant slots, and both stay put. Otherwise one extra flight in the evening could shift a whole
// day's shuttles along, to fill a gap in the morning.
pub fn find(
  timetable: Timetable,
  held: [Slot],
  flights: [Flight],
  windows: Windows,
  as_of: Moment,
) -> Matching {
  // Nobody is credited with another airline's flight, or with an unrelated one of their own.
  claim every slot, flight in result.flight_of {
    held.has(slot) and is_fair(slot, flight, timetable, flights, windows)
  }

  // A punctual flight never covers a slot with another number. It has a slot that it was punctual
  // for, unless each of those has a punctual flight already.
  claim every slot, flight in result.flight_of {
    not would_move(slot, flight, timetable, held, flights, windows)
  }

  claim puts_punctual_first(result, timetable, held, flights, windows)

  // A stray flight has a vacant slot that it was on time for, unless each of those has such a
  // flight.
  claim puts_strays_second(result, timetable, held, flights, windows)

  // No slot goes without a flight while one that could use it is left over.
  claim leaves_no_pair(result, timetable, held, flights, windows)

  // Nothing waits on a slot that can't be flown any more.
  claim has_real_contests(result, timetable, flights, windows, as_of)
  claim every _, contest in result.contests { held.has(contest.open_slot) }

  candidates = eligible_candidates(timetable, held, flights, windows)
  var matching = Matching {}

  punctual = candidates.filter(candidate => candidate.is_punctual())
  matching.add_best(:punctual, punctual)
  spec first = matching
  proof punctual_go_first(first, punctual, candidates, timetable, held, flights, windows)

  strays = strays_on_time(candidates)
  matching.add_best(:strays, strays)
  spec second = matching

  rest = candidates.filter(candidate => matching.has_room_for(candidate))
  matching.add_best(:rest, rest)
  prove every slot, flight in matching.flight_of { offers(candidates, slot, flight) }
  prove every flight, slot in first.slot_of { matching.slot_of.get(flight) == slot }
  prove every candidate in candidates { not matching.has_room_for(candidate) }
  proof strays_are_as_promised(strays, candidates, timetable, held, flights, windows)
  proof strays_stay_put(first, second, matching, strays, timetable, held, flights, windows)

  matching.contests =
    matching.open_contests(candidates, punctual, strays, flights.size, timetable, windows, as_of)
  matching
}

// The candidates whose flight is stray, and was on time for a slot that's vacant.
fn strays_on_time(candidates: [Candidate]) -> List<Candidate> {
  claim every stray in result { candidates.has(stray) }
  claim are_strays_among(result, candidates)

  own = candidates.filter(candidate => candidate.has_own_number)
  claimed_slots = Set.of(own.map(candidate => candidate.slot))
  claimed_flights = Set.of(own.map(candidate => candidate.flight))
  candidates.filter(candidate => {
    candidate.is_on_time
      and not claimed_slots.has(candidate.slot)
      and not claimed_flights.has(candidate.flight)
  })
}

fn Matching.has_room_for(self, candidate: Candidate) -> Bool {
  not @flight_of.has(candidate.slot) and not @slot_of.has(candidate.flight)
}

fn Matching.add_best(edit self, round: Round, candidates: [Candidate]) {
  claim every slot, flight in @flight_of {
    (old @flight_of).get(slot) == flight or offers(candidates, slot, flight)
  }

  claim every slot, flight in old @flight_of { @flight_of.get(slot) == flight }
  claim every flight, slot in old @slot_of { @slot_of.get(flight) == slot }
  claim every candidate in candidates { not @has_room_for(candidate) }
  claim identical(@contests, old @contests)

  for group in rival_groups(candidates) {
    for chosen in choose(round, group) { @pair(chosen.slot, chosen.flight) }
  }

  if candidates.any(candidate => @has_room_for(candidate)) {
    panic("the largest matching leaves no slot and flight that could be paired")
  }
}
