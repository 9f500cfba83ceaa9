import ./samples { change, day, monday, weekly }

// The terms of the first four dates of BA1, which is to JFK at 08:00.
fn terms_under(changes: [Change]) -> List<Text> {
  List.filled_by(4, week => {
    on_date = as_changed(weekly("1", "08:00"), monday(week), changes)
    "{on_date.airline}{on_date.number} {on_date.route} {on_date.time.hour}"
  })
}

test "a change gives just its own terms, to both its ends and the dates between" {
  expect terms_under([Change { ..change(1, at: "09:00"), to: day(each(14, 20)) }])
    == ["BA1 JFK 8", "BA1 JFK 9", "BA1 JFK 9", "BA1 JFK 8"]
  expect terms_under([Change { ..change(2, "IB", "03", "MAD"), from: day(each(8, 14)) }])
    == ["BA1 JFK 8", "BA1 JFK 8", "IB03 MAD 8", "IB03 MAD 8"]
}

test "a change only applies after the day that it was made" {
  expect terms_under([Change { ..change(0, at: "09:00"), made_on: day(each(7, 13)) }])
    == ["BA1 JFK 8", "BA1 JFK 8", "BA1 JFK 9", "BA1 JFK 9"]
}

test "each term comes from the latest-made change that gives it, wherever that's listed" {
  older = change(1, number: "7", at: "10:00")
  newer = Change { ..change(0, at: "09:00"), to: monday(2), made_on: day(0) }
  expect terms_under(each([older, newer], [newer, older]))
    == ["BA1 JFK 8", "BA7 JFK 9", "BA7 JFK 9", "BA7 JFK 10"]
}

test "of two changes that were made on one day, the later listed wins" {
  (nine, ten) = (change(0, at: "09:00"), change(0, at: "10:00"))
  expect terms_under([nine, ten])[0] == "BA1 JFK 10"
  expect terms_under([ten, nine])[0] == "BA1 JFK 9"
}
