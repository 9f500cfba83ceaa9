import ./samples { delayed, flown, season_of }

test "a flight can't be logged twice, even with another spelling of its number" {
  again = each(flown("1", "08:00"), flown("001", "08:00:30"), flown("1", "08:00", route: "BOS"))
  expect season_of([], [flown("1", "08:00"), flown("2", "08:00"), again])
    .check() fails :repeated_flight(0, 2)
}

test "one aircraft can't take off as two codeshare flights" {
  flight = Flight { ..flown("1", "08:00"), aircraft: "GXWBA" }
  codeshare = Flight { ..flight, airline: "AA", number: "6001" }
  expect season_of([], [flight, codeshare]).check() fails :repeated_flight(0, 1)
  expect season_of([], [flight, Flight { ..codeshare, aircraft: "N717AN" }]).check() succeeds
}

test "records in neighboring minutes are one flight, and those further apart are two" {
  first = Flight { ..flown("1", "08:29:59"), aircraft: "GXWBA" }
  again = each(Flight { ..first, aircraft: none }, Flight { ..first, airline: "AA", number: "6" })
  direction = each(-1, 1)
  expect season_of([], [first, delayed(again, each(2s, 1m - 1us, 1m) * direction)])
    .check() fails :repeated_flight(0, 1)
  expect season_of([], [first, delayed(again, each(61s, -2m))]).check() succeeds
}

// The ways that a log may write a time: as it was, or cut, rounded or raised to a whole minute.
fn as_logged(moment: Moment) -> List<Moment> {
  [moment] + [0s, 30s, 1m - 1us].map(bias => Moment.from_seconds(minute_of(moment + bias) * 60))
}

test "one takeoff is caught, however each of two logs writes its time" (millis: u32) {
  flight = Flight { ..delayed(flown("1", "08:00"), Int(millis) * 1ms), aircraft: "GXWBA" }
  again = each(Flight { ..flight, aircraft: none }, Flight { ..flight, airline: "AA", number: "6" })
  for one in as_logged(flight.time) {
    for other in as_logged(flight.time) {
      expect season_of([], [Flight { ..flight, time: one }, Flight { ..again, time: other }])
        .check() fails :repeated_flight(0, 1)
    }
  }
}

test "a flight is checked for repeats in the minutes on both sides of it" {
  apart = [flown("1", "08:00:00"), flown("1", "08:04:59")]
  expect season_of([], apart + [flown("1", "08:01:59")]).check() fails :repeated_flight(0, 2)
  expect season_of([], apart + [flown("1", "08:03:00")]).check() fails :repeated_flight(1, 2)
  expect season_of([], apart + [flown("1", each("08:02:00", "08:02:59"))]).check() succeeds
}
