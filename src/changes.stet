// Changes to a series in mid-season. A date's airline, number, route and time are its terms.
import json { Json }
import time { Date, TimeOfDay }
import ./schedule { Code, Id }

// Gives new terms to a series' dates from `from` to `to`, including both.
pub data Change {
  series: Id,
  from: Date,
  to: Date? = none,  // Without this, the change is for good.
  made_on: Date,
  airline: Code? = none,
  number: Code? = none,
  route: Code? = none,
  time: TimeOfDay? = none,
}
  where from <= (to else from), "`to` can't be before `from`",
    airline is not none or number is not none or route is not none or time is not none,
    "must give an `airline`, a `number`, a `route` or a `time`"

Change is Json
