import random
import ./changes { Change }
import ./hand_backs { HandBack }
import ./retention { assess }
import ./samples { change, day, excuse, hand_back, monday, season_of, weekly }
import ./schedule { Code, Series }
import ./season { Season }

// BA1 at 08:00, and this series under another id.
fn with_copy(other: Series) -> Season {
  season_of([weekly("1", "08:00"), Series { ..other, id: "copy" }], [])
}

const second = Record { list: "series", index: 1 }

test "leading zeros, seconds and routes don't tell two slots apart" {
  other = each(weekly("001", "08:00"), weekly("1", "08:00:59"), weekly("1", "08:00", route: "BOS"))
  expect assess(with_copy(other)) fails :twin(second, "BA1", monday(0))
}

test "slots that differ in airline, number, movement, minute or day aren't twins" {
  same = weekly("1", "08:00")
  other = each(
    Series { ..same, airline: "IB" },
    weekly("10", "08:00"),
    Series { ..same, movement: :landing },
    weekly("1", "08:01"),
    Series { ..same, first: day(1), last: day(8) },
    Series { ..same, first: monday(10), last: monday(12) },
  )
  expect assess(with_copy(other)).standings.size == 2
}

test "a date that either series gave back has no twin, even if that was late" {
  var given = with_copy(weekly("1", "08:00"))
  given.hand_backs = [
    hand_back(0, 1, made_on: day(-30)),
    HandBack { ..hand_back(2, 9, made_on: day(-1)), series: "copy" },
  ]
  expect assess(given).standings.size == 2

  given.hand_backs[1].made_on = monday(2)
  expect assess(given) fails :twin(second, "BA1", monday(2))
}

test "any other mistake is named before a twin" {
  given = Season { ..with_copy(weekly("1", "08:00")), excuses: [excuse(0, 0)] }
  expect assess(given) fails :unknown_disruption(Record { list: "excuses", index: 0 }, "storm")
}

test "the first series with a twin before it is named, with its first such date" (seed: u64) {
  var rng = random.new(seed)
  var given = season_of([], []), numbers = List<List<Code?>>()
  for index in 0..4 {
    series = Series { ..weekly("9", "08:00", weeks: 3), id: "{index}" }
    given.series.push(series)
    numbers.push([])
    for week in 0..3 {
      (from, number) = (monday(week), "{rng.between(1, 6)}")
      given.changes.push(Change { ..change(week, number: number), series: series.id, to: from })
      is_held = rng.chance(0.8)
      numbers[index].push(if is_held { number } else { none })
      if not is_held {
        given.hand_backs.push(HandBack { series: series.id, from, to: from, made_on: day(-1) })
      }
    }
  }

  for index, weeks in numbers {
    for week, number in weeks {
      if number is none { continue }
      twin = numbers[..index].find_where(earlier => earlier[week] == number) else continue
      expect assess(given) fails :twin(Record { list: "series", index }, "{twin}", monday(week))
      return
    }
  }

  expect assess(given).standings.size == 4
}
