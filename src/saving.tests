// Tries rule 4: the flights that I'm told to fly keep my series, and a lost one can't be saved.
import ./punctuality { Pattern }
import ./samples { flown, monday, season_of, summary, weekly }
import ./schedule { Flight }
import ./season { Season }

// BA1 at 10:00 on five Mondays, which all have to be flown. It left early on the first three, so
// another flight at the wrong time would be forfeited.
fn on_notice() -> Season {
  flights = [0, 1, 2].map(week => flown("1", "08:40", week))
  var given = season_of([weekly("1", "10:00", weeks: 5)], flights)
  given.rules.threshold.percent = 100
  given
}

// The season at this time on the fourth Monday, with these flights added.
fn Season.at(self, clock: Str, more: [Flight] = []) -> Season {
  Season { ..self, as_of: flown("1", clock, week: 3).time, flights: @flights + more }
}

// The season a year on, with these flights added.
fn Season.after(self, more: [Flight]) -> Season {
  Season { ..self, as_of: monday(52).start_of_day(), flights: @flights + more }
}

test "an early flight that's forfeited doesn't cost a date that can still be flown on time" {
  given = on_notice().at(each("09:00", "10:30:59"), [flown(each("7", "1"), "08:30", week: 3)])
  expect summary(given) == "uuuff: at risk, needs 2"
  expect summary(given.after([flown("1", "10:30:59.5", week: 3), flown("1", "10:00", week: 4)]))
    == "uuuuu: keep, needs 0"
  expect summary(given.at("10:31")) == "uuumf: lose, needs 2"
}

test "a date is missed once any flight for it would be forfeited" {
  expect summary(on_notice().at("10:30")) == "uuuff: at risk, needs 2"
  expect summary(on_notice().at("10:31")) == "uuumf: lose, needs 2"
  expect summary(on_notice().after([flown("1", "10:31", week: 3), flown("1", "10:00", week: 4)]))
    == "uuumu: lose, needs 1"
}

test "a date waits for a late flight that would still count" {
  var given = on_notice().at("10:31")
  given.rules.wrong_time = each(Pattern { flights: 5 }, Pattern { forfeits: false })
  expect summary(given) == "uuuff: at risk, needs 2"
  expect summary(given.after([flown("1", "12:00", week: 3), flown("1", "10:00", week: 4)]))
    == "uuuuu: keep, needs 0"
}
