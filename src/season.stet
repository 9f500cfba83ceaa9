// All that the coordinator supplies, and the checks that it makes sense.
import json { Json }
import time { Date }
import ./excuses { Disruption, Excuse, Policy }
import ./hand_backs { HandBack }
import ./matching { Windows }
import ./punctuality { Pattern }
import ./schedule { Flight, Id, Movement, Series, minute_of, plain_number }
import ./verdict { Threshold }

pub data Rules {
  hand_back_deadline: Date,  // the last day on which dates can be given back at no cost
  threshold: Threshold = Threshold {},
  windows: Windows = Windows {},
  wrong_time: Pattern = Pattern {},
  excuses: Policy = Policy {},
}

pub data Season {
  as_of: Moment,  // The records are complete up to this time.
  rules: Rules,
  series: List<Series>,
  flights: List<Flight>,
  hand_backs: List<HandBack> = [],
  disruptions: List<Disruption> = [],
  excuses: List<Excuse> = [],
}

Rules is Json
Season is Json

// Where a record is: the name of its list, and its position there.
pub data Record { list: Text, index: Size }

pub type Problem =
  | repeated_id(Record, Id)
  | repeated_flight(first: Size, second: Size)
  | after_as_of(Record)
  | unknown_series(Record, Id)
  | unknown_disruption(Record, Id)
  | no_dates(Record)

Record is Shown {
  fn text(self) -> Text { "{@list}[{@index}]" }
}

Problem is Shown {
  fn text(self) -> Text {
    match self {
      :repeated_id(record, id) => "{record} repeats the id \"{id}\""
      :repeated_flight(first, second) =>
        "flights[{first}] and flights[{second}] are the same flight"
      :after_as_of(record) => "{record} is dated after as_of"
      :unknown_series(record, id) => "{record} names the series \"{id}\", which isn't listed"
      :unknown_disruption(record, id) =>
        "{record} names the disruption \"{id}\", which isn't listed"
      :no_dates(record) => "{record} includes no date of its series"
    }
  }
}

// Fails with the first record that contradicts another.
pub fn Season.check(self) fails Problem {
  check_flights(@flights, @as_of)

  series_at = positions_of("series", @series.map(series => series.id))
  for index, given in @hand_backs {
    record = Record { list: "hand_backs", index }
    at = series_at.get(given.series) else fail :unknown_series(record, given.series)
    @check_dates(record, @series[at], given.from, given.to, given.made_on)
  }

  disruption_at = positions_of("disruptions", @disruptions.map(disruption => disruption.id))
  for index, excuse in @excuses {
    record = Record { list: "excuses", index }
    at = series_at.get(excuse.series) else fail :unknown_series(record, excuse.series)
    @check_dates(record, @series[at], excuse.from, excuse.to, excuse.made_on)
    if not disruption_at.has(excuse.disruption) {
      fail :unknown_disruption(record, excuse.disruption)
    }
  }
}

// A record that includes no date of its series has a typo, which would otherwise go unnoticed.
fn Season.check_dates(self, record: Record, series: Series, from: Date, to: Date, made_on: Date)
    fails Problem {
  if not series.has_date_within(from, to) { fail :no_dates(record) }
  if made_on > time.date(@as_of) { fail :after_as_of(record) }
}

fn positions_of(list: Str, ids: [Id]) -> Map<Text, Size> fails Problem {
  var positions = Map<Text, Size>()
  for index, id in ids {
    if positions.has(id) { fail :repeated_id(Record { list, index }, id) }
    positions[id] = index
  }

  positions
}

// Two records under a minute apart that share one of these describe a single takeoff or landing.
type Identity = service(airline: Text, number: Text, movement: Movement) | aircraft(Text)

// The position of the flight that had each identity in each minute.
type Sightings = Map<(Identity, Int), Size>

// A flight that was logged twice, or under two codeshare numbers, could otherwise use two slots.
fn check_flights(flights: [Flight], as_of: Moment) fails Problem {
  var seen = Sightings()
  for index, flight in flights {
    if flight.time > as_of { fail :after_as_of(Record { list: "flights", index }) }

    service: Identity = :service(flight.airline, plain_number(flight.number), flight.movement)
    note_sighting(edit seen, service, flights, index)
    if flight.aircraft is some(aircraft) {
      note_sighting(edit seen, :aircraft(aircraft), flights, index)
    }
  }
}

// Fails if this identity was seen under a minute away, which may be in the minute before or after.
fn note_sighting(edit seen: Sightings, take identity: Identity, flights: [Flight], index: Size)
    fails Problem {
  logged = flights[index].time
  minute = minute_of(logged)
  var key = (identity, minute)
  for nearby in minute - 1..=minute + 1 {
    key.1 = nearby
    if seen.get(key) is some(first) and (flights[first].time - logged).abs() < 1m {
      fail :repeated_flight(first, index)
    }
  }

  key.1 = minute
  seen[key] = index
}
