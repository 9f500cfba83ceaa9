import ./excuses { Disruption }
import ./retention { assess }
import ./samples { excuse, flown, season_of, storm, weekly }
import ./season { Season }

const own_fault = Disruption { ..storm(0, 9), cause: :crew_shortage }

test "one refused excuse for ten dates isn't called ten excuses" {
  given = Season {
    ..season_of([weekly("1", "08:00")], []),
    disruptions: [own_fault],
    excuses: [excuse(0, 9)],
  }

  expect remarks_on(assess(given).standings[0]) == ["10 missed with an excuse refused"]
}

type Week = Int where 0 <= it <= 9

test "the remark counts the missed dates, however their excuses are split up or repeated" (
  spans: List<(Week, Week)>,
  weeks_flown: Set<Week>,
) {
  flights = weeks_flown.map(week => flown("1", "08:00", week))
  var given = Season { ..season_of([weekly("1", "08:00")], flights), disruptions: [own_fault] }
  var missed = Set<Int>()
  for (one, other) in spans {
    (first, last) = (min(one, other), max(one, other))
    given.excuses.push(excuse(first, last))
    for week in first..=last {
      if not weeks_flown.has(week) { missed.add(week) }
    }
  }

  expect remarks_on(assess(given).standings[0]).join(", ")
    == if missed.is_empty() { "" } else { "{missed.size} missed with an excuse refused" }
}
