// A date's airline, number, route and time, as a report gives them.
import json { Json }
import time { Hour, MinuteOrSecond, TimeOfDay }
import ./schedule { Code, Series, plain_number }

pub data Terms { airline: Code, number: Code, route: Code, time: SlotTime }

// Slots are timed to the minute, so this is written as 09:30, where a TimeOfDay has seconds too.
pub data SlotTime { hour: Hour, minute: MinuteOrSecond }

Terms is Json

pub Terms is Shown {
  fn text(self) -> Text { "{@airline}{@number} {@route} {@time}" }
}

pub SlotTime is Shown {
  fn text(self) -> Text { "{@hour.zero_pad(2)}:{@minute.zero_pad(2)}" }
}

pub SlotTime is FromText {
  fn read(text: Str) -> SlotTime? { TimeOfDay.parse(text).map(to_the_minute) }
}

fn to_the_minute(clock: TimeOfDay) -> SlotTime {
  SlotTime { hour: clock.hour, minute: clock.minute }
}

// Whether `shown` is the terms of `changed`. It's none just when they're the series' own.
pub spec fn shows_change(shown: Terms?, changed: Series, series: Series) -> Bool {
  is_same = changed.airline == series.airline
    and plain_number(changed.number) == plain_number(series.number)
    and changed.route == series.route
    and changed.time.ms_since_midnight() / 60_000 == series.time.ms_since_midnight() / 60_000
  terms = shown else return is_same
  not is_same
    and terms.airline == changed.airline
    and terms.number == changed.number
    and terms.route == changed.route
    and terms.time.hour == changed.time.hour
    and terms.time.minute == changed.time.minute
}

// The terms of `changed`, if they differ from the series' own.
pub fn changed_terms(changed: Series, series: Series) -> Terms? {
  claim shows_change(result, changed, series)

  time = to_the_minute(changed.time)
  is_same = changed.airline == series.airline
    and plain_number(changed.number) == plain_number(series.number)
    and changed.route == series.route
    and time == to_the_minute(series.time)
  if is_same { return none }
  Terms { airline: changed.airline, number: changed.number, route: changed.route, time }
}
