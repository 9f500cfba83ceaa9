// The slots that airlines hold, and the flights that they ran. All dates and times are in UTC.
import json { Json }
import time { Date, TimeOfDay }

pub type Id = Text where not it.is_blank(), "can't be blank"

// Only one spelling is allowed, since "ba" would otherwise be a different airline from "BA".
pub type Code = Text where is_code(it), "must be capital letters and digits"

pub type Movement = takeoff | landing

// The same time on the same day of each week, from `first` to `last`.
pub data Series {
  id: Id,
  airline: Code,
  number: Code,  // the flight number, without the airline
  movement: Movement,
  route: Code,  // the airport at the other end
  time: TimeOfDay,
  first: Date,
  last: Date,
  partner: Id? = none,  // the other half of its turnaround
} where is_whole_weeks(first, last), "`last` must be `first`, or a whole number of weeks after it"

// One date of a series. It's the series' position in its list, and the weeks since its first date.
pub data Slot { series: Size, week: Size }

// A takeoff or a landing that really happened.
pub data Flight {
  airline: Code,
  number: Code,
  movement: Movement,
  route: Code,
  time: Moment,
  aircraft: Code? = none,  // its registration
}

Series is Json
Flight is Json

fn is_code(text: Str) -> Bool {
  not text.is_empty() and text.bytes.all(byte => byte is 'A'..='Z' | '0'..='9')
}

fn is_whole_weeks(first: Date, last: Date) -> Bool {
  days = last.day_number() - first.day_number()
  days >= 0 and days % 7 == 0
}

// The number of dates in the series.
pub fn Series.weeks(self) -> Size {
  claim @first.day_number() + 7 * (result - 1) == @last.day_number()

  (@last.day_number() - @first.day_number()) / 7 + 1
}

pub fn Series.date(self, week: Size) -> Date {
  require week < @weeks()
  claim result.day_number() == @first.day_number() + 7 * week

  Date.from_day_number(@first.day_number() + 7 * week)
}

pub fn Series.has_date_within(self, from: Date, to: Date) -> Bool {
  claim result == any week in 0..@weeks() {
    from.day_number() <= @first.day_number() + 7 * week <= to.day_number()
  }

  for week in 0..@weeks() {
    if from <= @date(week) <= to { return true }
  }

  false
}

// Whether this week's date goes with a partner's `date`: it's that day, or the day before or after.
pub spec fn goes_with(series: Series, week: Int, date: Date) -> Bool {
  (series.first.day_number() + 7 * week - date.day_number()).abs() <= 1
}

// The week whose date goes with this one, if there is one.
pub fn Series.week_with(self, date: Date) -> Size? {
  claim if result is some(week) { week < @weeks() }
  claim every week in 0..@weeks() { (result == week) == goes_with(self, week, date) }

  days = date.day_number() - @first.day_number() + 1
  if days < 0 or days % 7 > 2 or days / 7 >= @weeks() { return none }
  days / 7
}

// Whether any of the series' dates goes with one of the other's.
pub fn Series.meets(self, other: Series) -> Bool {
  claim result == any week in 0..@weeks() {
    any other_week in 0..other.weeks() { goes_with(other, other_week, @date(week)) }
  }

  for week in 0..@weeks() {
    if other.week_with(@date(week)) is some(other_week) {
      prove goes_with(other, other_week, @date(week))
      return true
    }
  }

  false
}

pub spec fn due_minute(series: Series, week: Int) -> Int {
  hours = series.first.day_number() * 24 + week * 168 + series.time.hour
  hours * 60 + series.time.minute
}

// The minute at which this week's flight is due, as `minute_of` counts them.
pub fn Series.due(self, week: Size) -> Int {
  claim result == due_minute(self, week)

  (@first.day_number() + 7 * week) * 24 * 60 + @time.hour * 60 + @time.minute
}

// Slots are timed to the minute, so times are compared as whole minutes since 1970.
pub fn minute_of(moment: Moment) -> Int {
  claim result * 60_000_000 <= moment.micros() < (result + 1) * 60_000_000

  moment.seconds().floor_div(60)
}

// This is negative for a flight that was early.
pub fn Flight.minutes_late(self, series: Series, week: Size) -> Int {
  minute_of(@time) - series.due(week)
}

// Drops leading zeros, since schedules write 0117 where flight logs write 117.
pub fn plain_number(number: Str) -> Str {
  claim result.size <= number.size and result.bytes == number.bytes[number.size - result.size..]
  claim every at in 0..number.size - result.size { number[at] == '0' }
  claim result.is_empty() or result[0] != '0'

  number[number.skip(0, "0")..]
}

pub fn Flight.has_number_of(self, series: Series) -> Bool {
  // The matcher and its claims both ask this, so a slip here would change them together.
  claim result == (plain_number(@number) == plain_number(series.number))

  plain_number(@number) == plain_number(series.number)
}
