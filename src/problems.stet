// The reasons for refusing a season, and their messages.
import time { Date }
import ./schedule { Id }

// Where a record is: the name of its list, and its position there.
pub data Record { list: Text, index: Size }

pub type Problem =
  | repeated_id(Record, Id)
  | repeated_flight(first: Size, second: Size)
  | after_as_of(Record)
  | unknown_series(Record, Id)
  | unknown_disruption(Record, Id)
  | no_dates(Record)
  | same_movement(Record, partner: Id)
  | no_dates_together(Record, partner: Id)
  | already_paired(Record, paired: Id, partner: Id)
  | twin(Record, earlier: Id, Date)

Record is Shown {
  fn text(self) -> Text { "{@list}[{@index}]" }
}

Problem is Shown {
  fn text(self) -> Text {
    match self {
      :repeated_id(record, id) => "{record} repeats the id \"{id}\""
      :repeated_flight(first, second) =>
        "flights[{first}] and flights[{second}] are the same flight"
      :after_as_of(record) => "{record} is dated after as_of"
      :unknown_series(record, id) => "{record} names the series \"{id}\", which isn't listed"
      :unknown_disruption(record, id) =>
        "{record} names the disruption \"{id}\", which isn't listed"
      :no_dates(record) => "{record} includes no date of its series"
      :same_movement(record, id) => "{record} has the same movement as its partner \"{id}\""
      :no_dates_together(record, id) =>
        "{record} and its partner \"{id}\" have no dates within a day of each other"
      :already_paired(record, paired, partner) =>
        "{record} names a partner, but \"{paired}\" is already paired with \"{partner}\""
      :twin(record, id, date) =>
        "{record} has the same airline, number, movement and time as \"{id}\" on {date}"
    }
  }
}
