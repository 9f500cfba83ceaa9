import ./samples { clock, weekly }

test "terms are written with the number as it was given, and the time to the minute" {
  terms = changed_terms(weekly("03", "09:05:59", route: "MAD"), weekly("1", "08:00"))
    else panic("they differ")
  expect "{terms}" == "BA03 MAD 09:05"
  expect json.encode(terms) == `{"airline":"BA","number":"03","route":"MAD","time":"09:05"}`
  expect json.decode<Terms>(json.encode(terms)) == terms
}

test "any one term makes a date's terms differ, but leading zeros and seconds don't" {
  series = weekly("10", "08:00")
  changed = each(
    Series { ..series, airline: "IB" },
    Series { ..series, number: "1" },
    Series { ..series, route: "MAD" },
    Series { ..series, time: clock("08:01") },
  )
  expect changed_terms(changed, series) is not none
  expect changed_terms(weekly("0010", "08:00:59"), series) is none
}
