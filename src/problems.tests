test "each problem names its records" {
  record = Record { list: "excuses", index: 2 }
  expect "{Problem.repeated_flight(0, 3)}" == "flights[0] and flights[3] are the same flight"
  expect "{Problem.no_dates(record)}" == "excuses[2] includes no date of its series"
  expect "{Problem.unknown_series(record, "BA2")}"
    == `excuses[2] names the series "BA2", which isn't listed`
  expect "{Problem.unknown_disruption(record, "fog")}"
    == `excuses[2] names the disruption "fog", which isn't listed`
}
