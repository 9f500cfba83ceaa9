import random
import ./samples { delayed, flown, monday, weekly }

// The flight that each series is given in its first week.
fn matches(series: [Series], flights: [Flight]) -> List<Size?> {
  held = List.filled_by(series.size, index => Slot { series: index, week: 0 })
  matching = find(Timetable.new(series, []), held, flights, Windows {}, monday(52).start_of_day())
  held.map(slot => matching.flight_of.get(slot))
}

fn fits(flight: Flight) -> Bool { matches([weekly("1", "12:00")], [flight]) == [0] }

test "a flight with its own number may be 3 hours early, or 18 late on the next day" {
  expect fits(flown("1", "09:00")) and not fits(flown("1", "08:59"))
  expect fits(delayed(flown("1", "12:00"), 18h)) and not fits(delayed(flown("1", "12:01"), 18h))
}

test "a flight with another number has to be on the route, and within 2 hours" {
  expect fits(flown("9", each("10:00", "12:00", "14:00")))
  expect not fits(flown("9", each("09:59", "14:01")))
  expect not fits(flown("9", "12:00", route: "BOS"))
}

test "a flight that keeps its number may change its route" {
  expect fits(flown("1", "12:00", route: "BOS"))
}

test "another airline's flight doesn't count, and nor does a landing for a takeoff" {
  expect not fits(Flight { ..flown("1", "12:00"), airline: "AA" })
  expect not fits(Flight { ..flown("1", "12:00"), movement: :landing })
}

test "one flight between two slots counts for the nearer" {
  expect matches([weekly("1", "08:00"), weekly("2", "09:00")], [flown("9", "08:40")]) == [none, 0]
}

test "a delayed flight counts for its own slot, though it left at another's time" {
  expect matches([weekly("1", "08:00"), weekly("2", "09:00")], [flown("1", "09:00")]) == [0, none]
}

test "a flight doesn't take the nearer slot if another flight has no other" {
  series = [weekly("1", "08:00"), weekly("2", "10:00")]
  expect matches(series, [flown("8", "09:29"), flown("9", "11:30")]) == [0, 1]
}

test "a stray flight stays in a vacant slot that it was on time for" {
  series = [weekly("1", "08:00"), weekly("2", "10:00")]
  stray = flown("8", each("09:30", "09:50", "10:00"))
  expect matches(series, [stray, flown("9", "11:30")]) == [none, 0]
}

test "a slot isn't vacant if a flight fits it under its number, and nor is that flight stray" {
  series = [weekly("1", "08:00"), weekly("2", "10:00")]
  expect matches(series, [flown("8", "10:00"), flown("2", "11:30")]) == [0, 1]
  expect matches(series, [flown("1", "10:00"), flown("9", "11:30")]) == [0, 1]
}

test "as many strays as possible are put on time, and then the nearest" {
  series = [weekly("1", "08:00"), weekly("2", "08:30")]
  expect matches(series, [flown("8", "08:25"), flown("9", "08:55")]) == [0, 1]
  expect matches(series, [flown("8", "08:25"), flown("9", "09:01")]) == [1, 0]
}

test "two flights that swapped numbers both count" {
  series = [weekly("1", "08:00"), weekly("2", "12:00")]
  expect matches(series, [flown("2", "08:00"), flown("1", "12:00")]) == [0, 1]
}

test "two flights that swapped numbers trade slots if one was delayed, and neither is worse off" {
  series = [weekly("1", "08:00"), weekly("2", "10:30")]
  expect matches(series, [flown("2", "08:00"), flown("1", "11:20")]) == [0, 1]
}

test "two delayed flights keep their own slots, though a trade would put one on time" {
  series = [weekly("1", "08:00"), weekly("2", "09:00")]
  expect matches(series, [flown("1", "09:00"), flown("2", "10:00")]) == [0, 1]
}

test "a slot only gives up its own flight for a spare one that was on time" {
  expect matches([weekly("1", "08:00")], [flown("1", "15:00"), flown("9", "08:30")]) == [1]
  expect matches([weekly("1", "08:00")], [flown("1", "15:00"), flown("9", "08:31")]) == [0]
}

test "an extra flight doesn't shift punctual ones along to cover a cancellation" {
  series = [weekly("1", "08:00"), weekly("2", "09:30"), weekly("3", "11:00")]
  flights = [flown("2", "09:30"), flown("3", "11:00"), flown("9", "12:30")]
  expect matches(series, flights) == [none, 0, 1]
}

test "of two punctual flights for one slot, the spare doesn't cover another" {
  series = [weekly("1", "08:00"), weekly("2", "09:00")]
  expect matches(series, [flown("1", "08:05"), flown("1", "08:30")]) == [0, none]
  expect matches(series, [flown("1", "08:05"), flown("1", "08:31")]) == [0, 1]
}

test "a spare punctual flight may be the delayed flight of an earlier slot with its number" {
  series = [weekly("1", "08:00"), weekly("1", "20:00")]
  expect matches(series, [flown("1", "20:00"), flown("1", "20:10")]) == [1, 0]
  expect matches(series, [flown("1", "20:10")]) == [none, 0]
}

test "a tie ends the same way whatever order the series and flights are in" {
  (one, two) = (weekly("1", "08:00"), weekly("2", "08:00"))
  (eight, nine) = (flown("8", "08:00"), flown("9", "08:00"))
  expect matches([one, two], [nine]) == matches([two, one], [nine]).reversed()
  expect matches([one], [eight, nine]) != matches([one], [nine, eight])
}

test "ids settle a tie in character order" {
  (first, second): (schedule.Id, schedule.Id) = each(("BA10", "BA9"), ("Z", "a"), ("BA1", "BA1-2"))
  series = [
    Series { ..weekly("1", "08:00"), id: second },
    Series { ..weekly("2", "10:00"), id: first },
  ]
  expect matches(series, [flown("9", "09:00")]) == [none, 0]
}

test "of one series' dates, the earliest has priority" {
  listed = [weekly("1", "08:00")]
  held = [Slot { series: 0, week: 1 }, Slot { series: 0, week: 0 }]
  flights = [delayed(flown("1", "08:00"), 84h)]
  windows = Windows { early_minutes: week_minutes, late_minutes: week_minutes }
  matching = find(Timetable.new(listed, []), held, flights, windows, monday(52).start_of_day())
  expect matching.slot_of.get(0) == held[1]
}

// A small world in which most flights could use several slots.
type Few = Int where 0 <= it <= 3
type HalfHours = Int where 0 <= it <= 12
data Leg { number: Few, is_to_boston: Bool, half_hours: HalfHours }
type Legs = List<Leg> where it.size <= 5

fn Leg.clock(self) -> Text {
  "{(8 + @half_hours / 2).zero_pad(2)}:{(@half_hours % 2 * 30).zero_pad(2)}"
}

fn Leg.route(self) -> schedule.Code {
  if @is_to_boston { "BOS" } else { "JFK" }
}

// Scores a flight in a slot, from the README's words: whether it's punctual, that it's a match, and
// then its number, route and closeness. It's none if the flight can't use the slot.
fn score(slot: Leg, flight: Leg) -> Score? {
  late = (flight.half_hours - slot.half_hours) * 30
  (same_number, same_route) = (slot.number == flight.number, slot.route() == flight.route())
  if late < -180 or not (same_number or (same_route and late.abs() <= 120)) { return none }
  Score {
    is_punctual: same_number and late.abs() <= 30,
    minutes_off: late.abs(),
    points: 1_000_000_000
      + (if same_number { 1_000_000 } else { 0 })
      + (if same_route { 10_000 } else { 0 })
      - late.abs(),
  }
}

data Score { is_punctual: Bool, minutes_off: Int, points: Int }

// The score of each slot's flight, if it has one.
type Assignment = List<Score?>

fn points_of(way: Assignment) -> Int { way.sum(scored => scored?.points else 0) }

fn on_time_in(way: Assignment) -> Int {
  way.count(scored => scored is some(matched) and matched.minutes_off <= 30)
}

// Whether the same slots have flights, and each is on time or no further off than in the draft.
fn is_no_worse(way: Assignment, draft: Assignment) -> Bool {
  for index, scored in way {
    if (scored is none) != (draft[index] is none) { return false }
    if (scored?.minutes_off else 0) > max(draft[index]?.minutes_off else 0, 30) { return false }
  }

  true
}

// Whether a flight that was punctual for a slot in the timetable would cover another number's.
fn is_moved(slot: Leg, flight: Leg, timetable: [Leg]) -> Bool {
  slot.number != flight.number and timetable.any(own => score(own, flight)?.is_punctual == true)
}

// Every way of giving these flights to these slots, in pairs that are allowed.
fn assignments(slots: [Leg], flights: [Leg], allows: fn(Leg, Leg) -> Bool) -> List<Assignment> {
  slot = slots.first() else return [[]]
  var ways = assignments(slots[1..], flights, allows).map(way => [none] + way)
  for index, flight in flights {
    scored = score(slot, flight) else continue
    if not allows(slot, flight) { continue }
    var rest = copy flights
    _ = rest.remove(index)
    for way in assignments(slots[1..], rest, allows) { ways.push([scored] + way) }
  }

  ways
}

// Whether a stray flight would be on time for a vacant slot.
fn fills_vacancy(slot: Leg, flight: Leg, timetable: [Leg], log: [Leg]) -> Bool {
  is_stray =
    not timetable.any(own => own.number == flight.number and score(own, flight) is not none)
  is_vacant = not log.any(own => own.number == slot.number and score(slot, own) is not none)
  is_stray and is_vacant and score(slot, flight) is some(scored) and scored.minutes_off <= 30
}

// Higher is better: first the points, and then whether each slot in turn has a flight.
fn merit_of(way: Assignment) -> (Int, List<Bool>) {
  (points_of(way), way.map(scored => scored is not none))
}

// The slots' ids are in the order that they're listed.
fn expect_best_rounds(slots: [Leg], flights: [Leg]) {
  series = List.filled_by(slots.size, index => {
    leg = slots[index]
    Series { ..weekly("{leg.number + 1}", leg.clock(), route: leg.route()), id: "{index}" }
  })

  found =
    matches(series, flights.map(leg => flown("{leg.number + 1}", leg.clock(), route: leg.route())))

  var punctual: Assignment = List.filled(slots.size, none), strays = copy punctual
  var others = Assignment(), slots_left = List<Leg>(), taken = Set<Int>()
  for index, slot in slots {
    if found[index] is some(flight) {
      expect found.count(other => other == flight) == 1
      scored = score(slot, flights[flight]) else panic("the flight can't use that slot")
      if scored.is_punctual {
        punctual[index] = scored
        taken.add(flight)
        continue
      }

      if fills_vacancy(slot, flights[flight], slots, flights) {
        strays[index] = scored
        taken.add(flight)
        continue
      }

      expect not is_moved(slot, flights[flight], slots)
    }

    slots_left.push(slot)
    others.push(found[index].map(flight => score(slot, flights[flight])) else none)
  }

  var flights_left = List<Leg>()
  for index, flight in flights {
    if not taken.has(index) { flights_left.push(flight) }
  }

  punctual_ways =
    assignments(slots, flights, (slot, flight) => score(slot, flight)?.is_punctual == true)
  expect merit_of(punctual) == punctual_ways.map(merit_of).max()

  stray_ways =
    assignments(slots, flights, (slot, flight) => fills_vacancy(slot, flight, slots, flights))
  expect merit_of(strays) == stray_ways.map(merit_of).max()

  // The rest have the most merit, unless they were traded from there to put the most on time.
  ways = assignments(slots_left, flights_left, (slot, flight) => not is_moved(slot, flight, slots))
  most_merit = ways.map(merit_of).max()
  expect ways.any(draft => {
    merit_of(draft) == most_merit
      and is_no_worse(others, draft)
      and (others == draft or on_time_in(others) > on_time_in(draft))
      and ways.all(way => not is_no_worse(way, draft) or on_time_in(way) <= on_time_in(others))
  })
}

test "each round does as well as trying every assignment" (slots: Legs, flights: Legs) {
  expect_best_rounds(slots, flights)
}

fn any_leg(edit rng: random.Rng, number: Few, half_hours: HalfHours) -> Leg {
  Leg { number, is_to_boston: rng.chance(0.1), half_hours }
}

// There are more slots than flights, and each flight is halfway between two of the slots' times.
test "each round does as well as trying every assignment when most slots tie for a flight" (
  seed: u64,
) {
  var rng = random.new(seed)
  for _ in 0..10 {
    gap = rng.between(1, 2)
    slots = List.filled_by(5, _ => any_leg(edit rng, rng.below(2), 2 * gap * rng.below(4)))
    flights = List.filled_by(rng.between(2, 4), _ => {
      any_leg(edit rng, rng.between(1, 3), gap + 2 * gap * rng.below(3))
    })

    expect_best_rounds(slots, flights)
  }
}

// The flights that were on time for the slots that they're given.
fn taken_on_time(series: [Series], flights: [Flight]) -> Set<Size> {
  var taken = Set<Size>()
  for index, found in matches(series, flights) {
    flight = found else continue
    if flights[flight].minutes_late(series[index], 0).abs() <= 30 { taken.add(flight) }
  }

  taken
}

// A spare punctual flight may be another date's early or delayed one, which would lose it. Here all
// the slots have one number, and most flights are on time for two of them.
test "a punctual flight that was spare stays so, whatever flies later" (seed: u64) {
  var rng = random.new(seed)
  for _ in 0..20 {
    series = List.filled_by(rng.between(3, 5), index => {
      listed = weekly("1", "08:00")
      Series { ..listed, id: "{rng.below(100)}", time: listed.time.plus(index * 40m) }
    })

    var flights = List<Flight>()
    for index in 0..8 {
      var allowed = taken_on_time(series, flights)
      allowed.add(index)
      route: schedule.Code = if rng.chance(0.5) { "BOS" } else { "JFK" }
      flights.push(delayed(flown("1", "08:00", route: route), index * 15m))
      expect allowed.has_all(taken_on_time(series, flights))
    }
  }
}
