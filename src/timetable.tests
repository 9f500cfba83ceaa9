import ./samples { change, flown, monday, weekly }
import ./schedule { minute_of }

test "a change leaves other series and earlier dates alone" {
  listed = [weekly("2", "08:00"), weekly("1", "08:00")]
  timetable = Timetable.new(listed, [change(1, airline: "IB")])
  expect timetable.on(Slot { series: 0, week: 1 }) == listed[0]
  expect timetable.on(Slot { series: 1, week: 0 }) == listed[1]
  expect timetable.on(Slot { series: 1, week: each(1, 9) }) == Series { ..listed[1], airline: "IB" }
}

test "a retimed date keeps its day" {
  listed = [weekly("1", "23:30")]
  timetable = Timetable.new(listed, [change(1, at: "00:30")])
  expect timetable.due(Slot { series: 0, week: 1 }) == minute_of(flown("1", "00:30", week: 1).time)
}

test "a change is for good only if it has no end, and was made before the last date" {
  listed = [weekly("1", "08:00")]
  passing = each(
    Change { ..change(5, "AF", "7"), to: monday(each(9, 20)) },
    Change { ..change(5, "AF", "7"), made_on: monday(9) },
  )
  expect Timetable.new(listed, [passing]).for_good(0) == listed[0]
  expect Timetable.new(listed, [change(1, "IB"), passing]).for_good(0)
    == Series { ..listed[0], airline: "IB" }
}
