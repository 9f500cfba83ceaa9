import ./samples { delayed, flown, season_of, weekly }

test "two series can't share an id" {
  expect season_of([weekly("1", "08:00"), weekly("2", "08:00"), weekly("1", "09:00")], [])
    .check() fails :repeated_id(Record { list: "series", index: 2 }, "BA1")
}

test "a flight can't be logged twice, even with another spelling of its number" {
  again = each(flown("1", "08:00"), flown("001", "08:00:30"), flown("1", "08:00", route: "BOS"))
  expect season_of([], [flown("1", "08:00"), flown("2", "08:00"), again])
    .check() fails :repeated_flight(0, 2)
}

test "one aircraft can't take off as two codeshare flights" {
  flight = Flight { ..flown("1", "08:00"), aircraft: "GXWBA" }
  codeshare = Flight { ..flight, airline: "AA", number: "6001" }
  expect season_of([], [flight, codeshare]).check() fails :repeated_flight(0, 1)
  season_of([], [flight, Flight { ..codeshare, aircraft: "N717AN" }]).check()
}

test "a flight can't be later than as_of" {
  flight = flown("1", "08:00")
  Season { ..season_of([], [flight]), as_of: flight.time }.check()
  expect Season {
    ..season_of([], [delayed(flight, 1s)]),
    as_of: flight.time,
  }.check() fails :after_as_of(Record { list: "flights", index: 0 })
}
