// Finds a takeoff or landing that was logged twice.
import ./problems { Problem, Record }
import ./schedule { Flight, Movement, minute_of, plain_number }

// Whether two records describe a single takeoff or landing. Their times may be in neighboring
// minutes, since one log may round where another drops the seconds.
spec fn is_same_flight(one: Flight, other: Flight) -> Bool {
  is_same_service = one.airline == other.airline
    and one.movement == other.movement
    and plain_number(one.number) == plain_number(other.number)
  is_same_aircraft = one.aircraft is not none and one.aircraft == other.aircraft
  (minute_of(one.time) - minute_of(other.time)).abs() <= 1 and (is_same_service or is_same_aircraft)
}

pub spec fn has_no_repeats(flights: [Flight]) -> Bool {
  every at, flight in flights {
    every other_at, other in flights { at == other_at or not is_same_flight(flight, other) }
  }
}

// Two records that share one of these, in the same minute or the next, describe a single flight.
type Identity = service(airline: Text, number: Text, movement: Movement) | aircraft(Text)

// The position of the flight that had each identity in each minute.
type Sightings = Map<(Identity, Int), Size>

spec fn is_sighting(key: (Identity, Int), flight: Flight) -> Bool {
  key.1 == minute_of(flight.time) and match key.0 {
    :service(airline, number, movement) => airline == flight.airline
      and number == plain_number(flight.number)
      and movement == flight.movement
    :aircraft(aircraft) => flight.aircraft == aircraft
  }
}

// A flight that was logged twice, or under two codeshare numbers, could otherwise use two slots.
pub fn check_flights(flights: [Flight], as_of: Moment) fails Problem {
  // Flights are refused just when one is logged twice, or hasn't happened yet.
  claim succeeds == (has_no_repeats(flights) and every flight in flights { flight.time <= as_of })

  var seen = Sightings()
  for index, flight in flights {
    invariant every key, at in seen { at < index and is_sighting(key, flights[at]) }
    invariant every at in 0..index {
      every key: (Identity, Int) {
        if is_sighting(key, flights[at]) { seen.get(key) == at }
      }
    }

    invariant has_no_repeats(flights[..index])

    if flight.time > as_of { fail :after_as_of(Record { list: "flights", index }) }

    minute = minute_of(flight.time)
    service: Identity = :service(flight.airline, plain_number(flight.number), flight.movement)
    note_sighting(edit seen, service, minute, index)
    if flight.aircraft is some(aircraft) {
      note_sighting(edit seen, :aircraft(aircraft), minute, index)
    }
  }
}

// Fails if this identity was seen in this minute, or in the one before or after.
fn note_sighting(edit seen: Sightings, take identity: Identity, minute: Int, index: Size)
    fails Problem {
  var key = (identity, minute)
  for nearby in minute - 1..=minute + 1 {
    key.1 = nearby
    if seen.get(key) is some(first) { fail :repeated_flight(first, index) }
  }

  key.1 = minute
  seen[key] = index
}
