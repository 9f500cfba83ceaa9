// All that the coordinator supplies, and the checks that it makes sense.
import json { Json }
import ./matching { Windows }
import ./schedule { Flight, Id, Movement, Series, minute_of, plain_number }
import ./verdict { Threshold }

pub data Rules { threshold: Threshold = Threshold {}, windows: Windows = Windows {} }

pub data Season {
  as_of: Moment,  // The records are complete up to this time.
  rules: Rules,
  series: List<Series>,
  flights: List<Flight>,
}

Rules is Json
Season is Json

// Where a record is: the name of its list, and its position there.
pub data Record { list: Text, index: Size }

pub type Problem =
  | repeated_id(Record, Id)
  | repeated_flight(first: Size, second: Size)
  | after_as_of(Record)

Record is Shown {
  fn text(self) -> Text { "{@list}[{@index}]" }
}

Problem is Shown {
  fn text(self) -> Text {
    match self {
      :repeated_id(record, id) => "{record} repeats the id \"{id}\""
      :repeated_flight(first, second) =>
        "flights[{first}] and flights[{second}] are the same flight"
      :after_as_of(record) => "{record} is dated after as_of"
    }
  }
}

// Fails with the first record that contradicts another.
pub fn Season.check(self) fails Problem {
  check_ids("series", @series.map(series => series.id))
  check_flights(@flights, @as_of)
}

fn check_ids(list: Str, ids: [Id]) fails Problem {
  var seen = Set<Text>()
  for index, id in ids {
    if seen.has(id) { fail :repeated_id(Record { list, index }, id) }
    seen.add(id)
  }
}

// Two records in the same minute that share one of these describe a single takeoff or landing.
type Identity = service(airline: Text, number: Text, movement: Movement) | aircraft(Text)

// A flight that was logged twice, or under two codeshare numbers, could otherwise use two slots.
fn check_flights(flights: [Flight], as_of: Moment) fails Problem {
  var seen = Map<(Identity, Int), Size>()
  for index, flight in flights {
    if flight.time > as_of { fail :after_as_of(Record { list: "flights", index }) }

    var identities: List<Identity> = [
      :service(flight.airline, plain_number(flight.number), flight.movement),
    ]
    if flight.aircraft is some(aircraft) { identities.push(:aircraft(aircraft)) }
    for identity in identities {
      first = seen.get_or_insert((identity, minute_of(flight.time)), index)
      if first != index { fail :repeated_flight(first, index) }
    }
  }
}
