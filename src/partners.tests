import ./samples { landing, season_of, weekly }
import ./schedule { Id }

// BA1 takes off on ten Mondays.
fn takeoff(partner: Id? = none) -> Series { Series { ..weekly("1", "08:00"), partner } }

test "naming a partner on either series, or on both, pairs the two" {
  (one, other): (Id?, Id?) = each(("BA2", none), (none, "BA1"), ("BA2", "BA1"))
  series = [takeoff(one), weekly("3", "15:00"), landing("2", "06:00", partner: other)]
  expect season_of(series, []).check() == Map.of_pairs([(0, 2), (2, 0)])
}

test "a partner has to be listed, and to have the other movement" {
  record = Record { list: "series", index: 1 }
  other = weekly("3", "15:00")
  expect season_of([other, takeoff("BA2")], []).check() fails :unknown_series(record, "BA2")
  expect season_of([other, takeoff("BA3")], []).check() fails :same_movement(record, "BA3")
  expect season_of([other, takeoff("BA1")], []).check() fails :same_movement(record, "BA1")
}

test "one date within a day of the partner's is enough, and none isn't" {
  expect season_of(
    [takeoff("BA2"), landing("2", "06:00", first_day: each(-64, -1, 0, 1, 62, 64))],
    [],
  ).check() succeeds

  apart = landing("2", "06:00", first_day: each(-70, -69, -65, -2, 2, 3, 4, 5, 65, 69, 70))
  expect season_of([takeoff("BA2"), apart], []).check() fails :no_dates_together(
    Record { list: "series", index: 0 },
    "BA2",
  )
}

test "no series has two partners, and the later `partner` is the mistake" {
  record = Record { list: "series", index: 2 }
  (second, fourth) = (landing("2", "06:00", partner: "BA1"), landing("4", "07:00"))
  expect season_of([takeoff("BA2"), landing("2", "06:00"), Series { ..fourth, partner: "BA1" }], [])
    .check() fails :already_paired(record, "BA1", "BA2")
  expect season_of([takeoff(), second, Series { ..fourth, partner: "BA1" }], [])
    .check() fails :already_paired(record, "BA1", "BA2")
  expect season_of([second, fourth, takeoff("BA4")], []).check() fails :already_paired(
    record,
    "BA1",
    "BA2",
  )
}
