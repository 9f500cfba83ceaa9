import ./excuses { Disruption }
import ./retention { assess }
import ./samples { excuse, flown, flown_weekly, season_of, storm, weekly }
import ./season { Season }

const own_fault = Disruption { ..storm(0, 9), cause: :crew_shortage }

test "one refused excuse for ten dates isn't called ten excuses" {
  given = Season {
    ..season_of([weekly("1", "08:00")], []),
    disruptions: [own_fault],
    excuses: [excuse(0, 9)],
  }

  expect remarks_on(assess(given).standings[0]) == ["10 missed with an excuse refused"]
}

test "a late flight outside the window is remarked on after a pattern, and doesn't join it" {
  flights = List.filled_by(5, week => flown("1", if week == 2 { "12:00" } else { "09:00" }, week))
  var given = season_of([weekly("1", "08:00")], flights)
  given.rules.windows.late_minutes = 180
  standing = assess(given).standings[0]
  expect remarks_on(standing) == ["persistently at the wrong time", "1 flown outside the window"]
  expect standing.dates[2..5].flat_map(remarks_on_date) == [
    "240 min late, outside the window",
    "60 min late",
    "60 min late, persistently at the wrong time",
  ]
}

type Week = Int where 0 <= it <= 9

test "the remark on refused excuses counts missed dates, however the excuses are split up" (
  spans: List<(Week, Week)>,
  weeks_flown: Set<Week>,
) {
  flights = flown_weekly("1", "08:00", weeks_flown.map(week => Int(week)))
  var given = Season { ..season_of([weekly("1", "08:00")], flights), disruptions: [own_fault] }
  var missed = Set<Int>()
  for (one, other) in spans {
    (first, last) = (min(one, other), max(one, other))
    given.excuses.push(excuse(first, last))
    for week in first..=last {
      if not weeks_flown.has(week) { missed.add(week) }
    }
  }

  expect remarks_on(assess(given).standings[0]).join(", ")
    == if missed.is_empty() { "" } else { "{missed.size} missed with an excuse refused" }
}
