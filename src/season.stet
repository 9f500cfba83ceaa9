// All that the coordinator supplies, and the checks that it makes sense.
import json { Json }
import time { Date }
import ./changes { Change }
import ./excuses { Disruption, Excuse, Policy }
import ./hand_backs { HandBack }
import ./matching { Windows }
import ./punctuality { Pattern }
import ./schedule { Flight, Id, Movement, Series, goes_with, minute_of, plain_number }
import ./verdict { Threshold }

pub data Rules {
  hand_back_deadline: Date,  // the last day on which dates can be given back at no cost
  threshold: Threshold = Threshold {},
  windows: Windows = Windows {},
  wrong_time: Pattern = Pattern {},
  excuses: Policy = Policy {},
}

pub data Season {
  as_of: Moment,  // The records are complete up to this time.
  rules: Rules,
  series: List<Series>,
  flights: List<Flight>,
  hand_backs: List<HandBack> = [],
  disruptions: List<Disruption> = [],
  excuses: List<Excuse> = [],
  changes: List<Change> = [],
}

Rules is Json
Season is Json

// Where a record is: the name of its list, and its position there.
pub data Record { list: Text, index: Size }

pub type Problem =
  | repeated_id(Record, Id)
  | repeated_flight(first: Size, second: Size)
  | after_as_of(Record)
  | unknown_series(Record, Id)
  | unknown_disruption(Record, Id)
  | no_dates(Record)
  | same_movement(Record, partner: Id)
  | no_dates_together(Record, partner: Id)
  | already_paired(Record, paired: Id, partner: Id)
  | twin(Record, earlier: Id, Date)

Record is Shown {
  fn text(self) -> Text { "{@list}[{@index}]" }
}

Problem is Shown {
  fn text(self) -> Text {
    match self {
      :repeated_id(record, id) => "{record} repeats the id \"{id}\""
      :repeated_flight(first, second) =>
        "flights[{first}] and flights[{second}] are the same flight"
      :after_as_of(record) => "{record} is dated after as_of"
      :unknown_series(record, id) => "{record} names the series \"{id}\", which isn't listed"
      :unknown_disruption(record, id) =>
        "{record} names the disruption \"{id}\", which isn't listed"
      :no_dates(record) => "{record} includes no date of its series"
      :same_movement(record, id) => "{record} has the same movement as its partner \"{id}\""
      :no_dates_together(record, id) =>
        "{record} and its partner \"{id}\" have no dates within a day of each other"
      :already_paired(record, paired, partner) =>
        "{record} names a partner, but \"{paired}\" is already paired with \"{partner}\""
      :twin(record, id, date) =>
        "{record} has the same airline, number, movement and time as \"{id}\" on {date}"
    }
  }
}

// Whether two records describe a single takeoff or landing. Their times may be in neighboring
// minutes, since one log may round where another drops the seconds.
pub spec fn is_same_flight(one: Flight, other: Flight) -> Bool {
  is_same_service = one.airline == other.airline
    and one.movement == other.movement
    and plain_number(one.number) == plain_number(other.number)
  is_same_aircraft = one.aircraft is not none and one.aircraft == other.aircraft
  (minute_of(one.time) - minute_of(other.time)).abs() <= 1 and (is_same_service or is_same_aircraft)
}

pub spec fn has_no_repeats(flights: [Flight]) -> Bool {
  every at, flight in flights {
    every other_at, other in flights { at == other_at or not is_same_flight(flight, other) }
  }
}

// Whether the records agree with each other, and with `as_of`.
pub spec fn is_consistent(season: Season) -> Bool {
  has_no_repeats(season.flights)
    and (every flight in season.flights { flight.time <= season.as_of })
    and season.series.all_distinct(series => series.id)
    and (every series in season.series { has_valid_partner(season, series) })
    and has_only_pairs(season.series)
    and season.disruptions.all_distinct(disruption => disruption.id)
    and (every given in season.hand_backs { is_valid_hand_back(season, given) })
    and (every excuse in season.excuses { is_valid_excuse(season, excuse) })
    and every change in season.changes { is_valid_change(season, change) }
}

// It's enough for either to name the other.
pub spec fn are_partners(one: Series, other: Series) -> Bool {
  one.partner == other.id or other.partner == one.id
}

spec fn has_valid_partner(season: Season, series: Series) -> Bool {
  series.partner is none or any other in season.series {
    series.partner == other.id
      and other.movement != series.movement
      and any week in 0..series.weeks() {
        any other_week in 0..other.weeks() { goes_with(other, other_week, series.date(week)) }
      }
  }
}

// No series has two partners.
spec fn has_only_pairs(listed: [Series]) -> Bool {
  every series in listed {
    every at, one in listed {
      every other_at, other in listed {
        if are_partners(series, one) and are_partners(series, other) { at == other_at }
      }
    }
  }
}

spec fn is_valid_hand_back(season: Season, given: HandBack) -> Bool {
  names_a_date(season, given.series, given.from, given.to)
    and given.made_on <= time.date(season.as_of)
}

spec fn is_valid_excuse(season: Season, excuse: Excuse) -> Bool {
  names_a_date(season, excuse.series, excuse.from, excuse.to)
    and excuse.made_on <= time.date(season.as_of)
    and any disruption in season.disruptions { disruption.id == excuse.disruption }
}

spec fn is_valid_change(season: Season, change: Change) -> Bool {
  change.made_on <= time.date(season.as_of) and any series in season.series {
    series.id == change.series and series.has_date_within(change.from, change.to else series.last)
  }
}

spec fn names_a_date(season: Season, id: Id, from: Date, to: Date) -> Bool {
  any series in season.series { series.id == id and series.has_date_within(from, to) }
}

// Fails with the first record that contradicts another.
pub fn Season.check(self) fails Problem {
  claim succeeds == is_consistent(self)

  check_flights(@flights, @as_of)

  series_at = positions_of("series", @series.map(series => series.id))
  _ = @partners()
  for index, given in @hand_backs {
    invariant every done in 0..index { is_valid_hand_back(self, @hand_backs[done]) }

    record = Record { list: "hand_backs", index }
    at = series_at.get(given.series) else fail :unknown_series(record, given.series)
    @check_dates(record, @series[at], given.from, given.to, given.made_on)
  }

  disruption_at = positions_of("disruptions", @disruptions.map(disruption => disruption.id))
  for index, excuse in @excuses {
    invariant every done in 0..index { is_valid_excuse(self, @excuses[done]) }

    record = Record { list: "excuses", index }
    at = series_at.get(excuse.series) else fail :unknown_series(record, excuse.series)
    @check_dates(record, @series[at], excuse.from, excuse.to, excuse.made_on)
    if not disruption_at.has(excuse.disruption) {
      fail :unknown_disruption(record, excuse.disruption)
    }
  }

  for index, change in @changes {
    invariant every done in 0..index { is_valid_change(self, @changes[done]) }

    record = Record { list: "changes", index }
    at = series_at.get(change.series) else fail :unknown_series(record, change.series)
    @check_dates(record, @series[at], change.from, change.to else @series[at].last, change.made_on)
  }
}

// Each paired series' position, with its partner's, whichever of them named the other.
pub fn Season.partners(self) -> Map<Size, Size> fails Problem {
  claim succeeds
    == (@series.all_distinct(series => series.id)
      and (every series in @series { has_valid_partner(self, series) })
      and has_only_pairs(@series))
  claim if succeeds {
    every _, at in result { at < @series.size }
  }

  claim if succeeds {
    every at, one in @series {
      every other_at, other in @series { (result.get(at) == other_at) == are_partners(one, other) }
    }
  }

  series_at = positions_of("series", @series.map(series => series.id))
  var partners = Map<Size, Size>()
  for index, series in @series {
    invariant every at, one in @series {
      every other_at, other in @series {
        (partners.get(at) == other_at)
          == ((at < index and one.partner == other.id)
            or (other_at < index and other.partner == one.id))
      }
    }

    id = series.partner else continue
    record = Record { list: "series", index }
    at = series_at.get(id) else fail :unknown_series(record, id)
    if @series[at].movement == series.movement { fail :same_movement(record, id) }
    if not series.meets(@series[at]) { fail :no_dates_together(record, id) }

    for (one, other) in [(index, at), (at, index)] {
      if partners.get(one) is some(earlier) and earlier != other {
        fail :already_paired(record, @series[one].id, @series[earlier].id)
      }
    }

    partners[index] = at
    partners[at] = index
  }

  partners
}

// A record that includes no date of its series has a typo, which would otherwise go unnoticed.
fn Season.check_dates(self, record: Record, series: Series, from: Date, to: Date, made_on: Date)
    fails Problem {
  if not series.has_date_within(from, to) { fail :no_dates(record) }
  if made_on > time.date(@as_of) { fail :after_as_of(record) }
}

fn positions_of(list: Str, ids: [Id]) -> Map<Text, Size> fails Problem {
  claim succeeds == ids.all_distinct(id => id)
  claim if succeeds {
    every index, id in ids { result.get(id) == index }
  }

  claim if succeeds {
    every id, index in result { ids.get(index) == id }
  }

  var positions = Map<Text, Size>()
  for index, id in ids {
    prove if positions.get(id) is some(first) { first < index and ids[first] == ids[index] }
    if positions.has(id) { fail :repeated_id(Record { list, index }, id) }
    positions[id] = index
  }

  positions
}

// Two records that share one of these, in the same minute or the next, describe a single flight.
type Identity = service(airline: Text, number: Text, movement: Movement) | aircraft(Text)

// The position of the flight that had each identity in each minute.
type Sightings = Map<(Identity, Int), Size>

spec fn is_sighting(key: (Identity, Int), flight: Flight) -> Bool {
  key.1 == minute_of(flight.time) and match key.0 {
    :service(airline, number, movement) => airline == flight.airline
      and number == plain_number(flight.number)
      and movement == flight.movement
    :aircraft(aircraft) => flight.aircraft == aircraft
  }
}

// A flight that was logged twice, or under two codeshare numbers, could otherwise use two slots.
fn check_flights(flights: [Flight], as_of: Moment) fails Problem {
  // Flights are refused just when one is logged twice, or hasn't happened yet.
  claim succeeds == (has_no_repeats(flights) and every flight in flights { flight.time <= as_of })

  var seen = Sightings()
  for index, flight in flights {
    invariant every key, at in seen { at < index and is_sighting(key, flights[at]) }
    invariant every at in 0..index {
      every key: (Identity, Int) {
        if is_sighting(key, flights[at]) { seen.get(key) == at }
      }
    }

    invariant has_no_repeats(flights[..index])

    if flight.time > as_of { fail :after_as_of(Record { list: "flights", index }) }

    minute = minute_of(flight.time)
    service: Identity = :service(flight.airline, plain_number(flight.number), flight.movement)
    note_sighting(edit seen, service, minute, index)
    if flight.aircraft is some(aircraft) {
      note_sighting(edit seen, :aircraft(aircraft), minute, index)
    }
  }
}

// Fails if this identity was seen in this minute, or in the one before or after.
fn note_sighting(edit seen: Sightings, take identity: Identity, minute: Int, index: Size)
    fails Problem {
  var key = (identity, minute)
  for nearby in minute - 1..=minute + 1 {
    key.1 = nearby
    if seen.get(key) is some(first) { fail :repeated_flight(first, index) }
  }

  key.1 = minute
  seen[key] = index
}
