import ./excuses { Disruption }
import ./retention { assess }
import ./samples { excuse, season_of, storm, weekly }
import ./season { Season }

const own_fault = Disruption { ..storm(0, 9), cause: :crew_shortage }

test "one refused excuse for ten dates isn't called ten excuses" {
  given = Season {
    ..season_of([weekly("1", "08:00")], []),
    disruptions: [own_fault],
    excuses: [excuse(0, 9)],
  }

  expect remarks_on(assess(given).standings[0]) == ["10 missed with an excuse refused"]
}
