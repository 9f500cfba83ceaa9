// An index of the season's flights, by number and by route.
part of matching

// What a flight has to share with a series to be worth comparing with it.
data Likeness { airline: Str, movement: Movement, by: Trait }
type Trait = number(Str) | route(Str)

fn likenesses(airline: Str, movement: Movement, number: Str, route: Str) -> [Likeness; 2] {
  [
    Likeness { airline, movement, by: :number(plain_number(number)) },
    Likeness { airline, movement, by: :route(route) },
  ]
}

data Logged { minute: Int, flight: Size }
type Files = Map<Likeness, List<Logged>>

// Finds flights without looking through the whole season. Each list is in order of time.
type FlightLog { alike: Files }
  claim every _, entries in @alike { is_in_order(entries) }

spec fn is_in_order(entries: [Logged]) -> Bool {
  every later in 0..entries.size {
    every earlier in 0..later { entries[earlier].minute <= entries[later].minute }
  }
}

spec fn is_like(flight: Flight, likeness: Likeness) -> Bool {
  likeness.airline == flight.airline
    and likeness.movement == flight.movement
    and match likeness.by {
      :number(number) => number == plain_number(flight.number)
      :route(route) => route == flight.route
    }
}

spec fn is_filed(alike: Files, likeness: Likeness, minute: Int, flight: Int) -> Bool {
  alike.get(likeness) is some(entries)
    and any entry in entries { entry.minute == minute and entry.flight == flight }
}

// The flight is filed under both its number and its route.
spec fn is_logged(alike: Files, flight: Flight, index: Int) -> Bool {
  every likeness: Likeness {
    if is_like(flight, likeness) { is_filed(alike, likeness, minute_of(flight.time), index) }
  }
}

spec fn logs_all(alike: Files, flights: [Flight], positions: [Size]) -> Bool {
  every index in positions {
    flights.get(index) is some(flight) and is_logged(alike, flight, index)
  }
}

// Nothing is filed but the flights at these positions, each under its own time and likenesses.
spec fn logs_only(alike: Files, flights: [Flight], positions: [Size]) -> Bool {
  every likeness, entries in alike {
    every entry in entries {
      positions.has(entry.flight)
        and flights.get(entry.flight) is some(flight)
        and is_like(flight, likeness)
        and entry.minute == minute_of(flight.time)
    }
  }
}

// Logs the flights at these positions.
fn FlightLog.new(flights: [Flight], positions: [Size]) -> FlightLog {
  proved require every index in positions { index < flights.size }

  claim logs_all(result.alike, flights, positions)
  claim logs_only(result.alike, flights, positions)

  order = positions.sorted_by(index => (minute_of(flights[index].time), flights[index].number[..]))
  var alike = Files()
  for at, index in order {
    invariant every done in 0..at { is_logged(alike, flights[order[done]], order[done]) }
    invariant at == order.size or ends_by(alike, minute_of(flights[order[at]].time))
    invariant logs_only(alike, flights, positions)

    flight = flights[index]
    entry = Logged { minute: minute_of(flight.time), flight: index }
    [by_number, by_route] = likenesses(flight.airline, flight.movement, flight.number, flight.route)
    file(edit alike, by_number, entry)
    file(edit alike, by_route, entry)
  }

  FlightLog { alike }
}

spec fn ends_by(alike: Files, minute: Int) -> Bool {
  every _, entries in alike {
    every entry in entries { entry.minute <= minute }
  }
}

fn file(edit alike: Files, take likeness: Likeness, entry: Logged) {
  proved require ends_by(alike, entry.minute), every _, entries in alike { is_in_order(entries) }

  claim ends_by(alike, entry.minute) and every _, entries in alike { is_in_order(entries) }
  claim is_filed(alike, old likeness, entry.minute, entry.flight)
  claim every other, entries in old alike {
    every earlier in entries { is_filed(alike, other, earlier.minute, earlier.flight) }
  }

  claim every other, entries in alike {
    every filed in entries {
      (other == old likeness and filed == entry)
        or is_filed(old alike, other, filed.minute, filed.flight)
    }
  }

  alike.get_or_insert(likeness, []).push(entry)
}

// The flights with this series' number or route that ran within the slot's window, each once.
fn FlightLog.near(self, series: Series, week: Size, windows: Windows) -> Set<Size> {
  // No flight that could use the slot is overlooked.
  claim every index: Size {
    every flight: Flight {
      if is_logged(@alike, flight, index) and is_plausible(flight, series, week, windows) {
        result.has(index)
      }
    }
  }

  due = series.due(week)
  (from, to) = (due - windows.early_minutes, due + windows.late_minutes)
  [by_number, by_route] = likenesses(series.airline, series.movement, series.number, series.route)
  var found = Set<Size>()
  @collect(by_number, from, to, edit found)
  @collect(by_route, from, to, edit found)

  found
}

// Adds the flights with this likeness that ran between two minutes, including both.
fn FlightLog.collect(self, likeness: Likeness, from: Int, to: Int, edit found: Set<Size>) {
  claim every flight in old found { found.has(flight) }
  claim if @alike.get(likeness) is some(entries) {
    every entry in entries {
      if from <= entry.minute <= to { found.has(entry.flight) }
    }
  }

  entries = @alike.get(likeness) else return
  start = entries.partition_point(entry => entry.minute < from)
  for at in start..entries.size {
    invariant every done in start..at { found.has(entries[done].flight) }

    if entries[at].minute > to { break }
    found.add(entries[at].flight)
  }
}
