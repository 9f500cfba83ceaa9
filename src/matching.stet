// Decides which flight used which slot.
part fairness, flight_log, outside_window, ties, proofs/matching

import graph
import json { Json }
import ./schedule { Flight, Movement, Series, Slot, due_minute, minute_of, plain_number }
import ./timetable { Timetable }

// A week later, the series' next slot is due.
const week_minutes = 7 * 24 * 60

pub type Minutes = Int where 0 <= it <= week_minutes

// How far from its slot's time a flight may be.
pub data Windows {
  on_time_minutes: Minutes = 30,  // either way, and still be punctual
  early_minutes: Minutes = 180,
  late_minutes: Minutes = 1080,
  renumbered_minutes: Minutes = 120,  // either way, if it has another flight number
}
  where on_time_minutes <= min(early_minutes, late_minutes),
    "`on_time_minutes` can't be more than `early_minutes` or `late_minutes`"

Windows is Json

pub fn Windows.is_on_time(self, minutes_late: Int) -> Bool {
  -@on_time_minutes <= minutes_late <= @on_time_minutes
}

// A slot may yet be given another flight, while one that it competes with can still be flown.
pub data Contest {
  open_slot: Slot,           // of those, the one whose window closes last
  has_on_time_flight: Bool,  // whether any flight that it could be given was on time for it
  may_lose_flight: Bool,     // whether a rival could stop being vacant, and take its flight
}

// A flight is known by its position in the list of flights.
pub type Matching {
  pub readonly flight_of: Map<Slot, Size> = Map(),
  pub readonly slot_of: Map<Size, Slot> = Map(),
  pub readonly contests: Map<Slot, Contest> = Map(),
}
  // One takeoff or landing counts toward at most one slot.
  claim every slot, flight in @flight_of { @slot_of.get(flight) == slot }
  claim every flight, slot in @slot_of { @flight_of.get(slot) == flight }

fn Matching.pair(edit self, slot: Slot, flight: Size) {
  require not @flight_of.has(slot), not @slot_of.has(flight)

  @flight_of[slot] = flight
  @slot_of[flight] = slot
}

// Whether a flight could be the one that used this week's slot.
fn can_use(flight: Flight, series: Series, week: Size, windows: Windows) -> Bool {
  claim result == is_plausible(flight, series, week, windows)

  late = flight.minutes_late(series, week)
  is_renumbered = flight.route == series.route and late.abs() <= windows.renumbered_minutes
  flight.airline == series.airline
    and flight.movement == series.movement
    and -windows.early_minutes <= late <= windows.late_minutes
    and (flight.has_number_of(series) or is_renumbered)
}

// A flight that could have used a slot.
data Candidate {
  slot: Slot,
  flight: Size,
  minute: Int,  // when the flight ran
  has_own_number: Bool,
  has_own_route: Bool,
  is_on_time: Bool,
  minutes_off: Minutes,
}

fn Candidate.is_punctual(self) -> Bool { @has_own_number and @is_on_time }

// Matches flights to the slots in `held`, in three rounds.
//
// Flights that ran on time under their own numbers go first, then stray ones that were on time for
// vacant slots, and both stay put. Otherwise one extra flight in the evening could shift a whole
// day's shuttles along, to fill a gap in the morning.
pub fn find(
  timetable: Timetable,
  held: [Slot],
  flights: [Flight],
  windows: Windows,
  as_of: Moment,
) -> Matching {
  // Nobody is credited with another airline's flight, or with an unrelated one of their own.
  claim every slot, flight in result.flight_of {
    held.has(slot) and is_fair(slot, flight, timetable, flights, windows)
  }

  // A punctual flight never covers a slot with another number. It has a slot that it was punctual
  // for, unless each of those has a punctual flight already.
  claim every slot, flight in result.flight_of {
    not would_move(slot, flight, timetable, held, flights, windows)
  }

  claim puts_punctual_first(result, timetable, held, flights, windows)

  // A stray flight has a vacant slot that it was on time for, unless each of those has such a
  // flight.
  claim puts_strays_second(result, timetable, held, flights, windows)

  // No slot goes without a flight while one that could use it is left over.
  claim leaves_no_pair(result, timetable, held, flights, windows)

  // Nothing waits on a slot that can't be flown any more.
  claim has_real_contests(result, timetable, flights, windows, as_of)
  claim every _, contest in result.contests { held.has(contest.open_slot) }

  candidates = eligible_candidates(timetable, held, flights, windows)
  punctual = candidates.filter(candidate => candidate.is_punctual())
  var matching = Matching {}
  matching.add_best(punctual)
  spec first_round = matching
  prove every slot, flight in matching.flight_of {
    held.has(slot)
      and is_fair(slot, flight, timetable, flights, windows)
      and is_punctual_for(slot, flight, timetable, flights, windows)
      and not would_move(slot, flight, timetable, held, flights, windows)
  }

  prove every slot in held {
    every flight in 0..flights.size {
      if is_punctual_for(slot, flight, timetable, flights, windows) {
        is_punctually_matched(matching, slot, flight, timetable, flights, windows)
      }
    }
  } by {
    prove offers(candidates, slot, flight)
  }

  // Only another punctual flight can disturb the first round, so most of it is final already. The
  // second stays in play, since a late flight under a slot's own number would end its vacancy.
  now = minute_of(as_of)
  strays = strays_on_time(candidates)
  vacant = Set.of(strays.map(stray => stray.slot))
  unsettled = contests_among(punctual, vacant, timetable, open_from: now - windows.on_time_minutes)
  in_play = candidates.filter(candidate => not matching.rules_out(candidate, unsettled))
  matching.contests =
    contests_among(in_play, vacant, timetable, open_from: now - windows.late_minutes)

  matching.add_best(strays)
  spec second_round = matching
  prove every slot, flight in matching.flight_of { offers(candidates, slot, flight) }

  // What's out of play was taken in the first round, and still is.
  prove every candidate in candidates {
    in_play.has(candidate) or not matching.has_room_for(candidate)
  } by {
    prove in_play.has(candidate) or not first_round.has_room_for(candidate)
  }

  rest = in_play.filter(candidate => matching.has_room_for(candidate))
  prove every candidate in rest { candidates.has(candidate) }
  prove every candidate in candidates {
    rest.has(candidate) or not matching.has_room_for(candidate)
  }

  matching.add_best(rest)
  prove every flight, slot in first_round.slot_of { matching.slot_of.get(flight) == slot }
  prove every candidate in candidates { not matching.has_room_for(candidate) }
  prove puts_strays_second(matching, timetable, held, flights, windows) by {
    strays_are_as_promised(strays, candidates, timetable, held, flights, windows)
    strays_stay_put(first_round, second_round, matching, strays, timetable, held, flights, windows)
  }

  matching
}

// Every pair of a held slot and a flight that the rules allow, and no others.
fn eligible_candidates(
  timetable: Timetable,
  held: [Slot],
  flights: [Flight],
  windows: Windows,
) -> List<Candidate> {
  claim every candidate in result {
    held.has(candidate.slot)
      and is_fair(candidate.slot, candidate.flight, timetable, flights, windows)
      and not would_move(candidate.slot, candidate.flight, timetable, held, flights, windows)
      and candidate.is_punctual()
        == is_punctual_for(candidate.slot, candidate.flight, timetable, flights, windows)
  }

  claim every candidate in result { is_described(candidate, timetable, flights, windows) }
  claim every slot in held {
    every flight in 0..flights.size {
      if is_fair(slot, flight, timetable, flights, windows) {
        offers(result, slot, flight) or would_move(slot, flight, timetable, held, flights, windows)
      }
    }
  }

  plausible = find_candidates(timetable, held, flights, windows)
  spec found = plausible

  // So the candidates alone show which flights were punctual.
  prove every flight in 0..flights.size {
    has_punctual(found, flight)
      == any own in held { is_punctual_for(own, flight, timetable, flights, windows) }
  }

  without_moves(plausible, flights.size)
}

spec fn has_punctual(candidates: [Candidate], flight: Int) -> Bool {
  any candidate in candidates { candidate.flight == flight and candidate.is_punctual() }
}

// Drops the candidates that would move a punctual flight to a slot with another number. A spare one
// may still use a slot with the same number, since it could be yesterday's flight, a day late.
fn without_moves(take candidates: List<Candidate>, flight_count: Size) -> List<Candidate> {
  claim every candidate in result {
    (old candidates).has(candidate)
      and (candidate.has_own_number or not has_punctual(old candidates, candidate.flight))
  }

  claim every candidate in old candidates {
    result.has(candidate)
      or (not candidate.has_own_number and has_punctual(old candidates, candidate.flight))
  }

  var was_punctual = List.filled(flight_count, false)
  for at, candidate in candidates {
    invariant every flight, was in was_punctual { was == has_punctual(candidates[..at], flight) }

    if candidate.is_punctual() { was_punctual[candidate.flight] = true }
  }

  candidates.retain(candidate => candidate.has_own_number or not was_punctual[candidate.flight])
  candidates
}

// The candidates whose flight is stray, and was on time for a slot that's vacant.
fn strays_on_time(candidates: [Candidate]) -> List<Candidate> {
  claim every stray in result { candidates.has(stray) }
  claim are_strays_among(result, candidates)

  own = candidates.filter(candidate => candidate.has_own_number)
  claimed_slots = Set.of(own.map(candidate => candidate.slot))
  claimed_flights = Set.of(own.map(candidate => candidate.flight))
  candidates.filter(candidate => {
    candidate.is_on_time
      and not claimed_slots.has(candidate.slot)
      and not claimed_flights.has(candidate.flight)
  })
}

// A new flight can only use a slot that's open, which is one that's due at `open_from` or later.
// But it may free that slot's flight for another, and so on, so it can change any match among
// rivals. If it ends the vacancy of one of the second round's slots, which are in `vacant`, that
// slot joins the last round, and may even leave another with no flight.
fn contests_among(
  candidates: [Candidate],
  vacant: Set<Slot>,
  timetable: Timetable,
  open_from: Int,
) -> Map<Slot, Contest> {
  claim every slot, contest in result {
    (any candidate in candidates { candidate.slot == slot })
      and (any candidate in candidates { candidate.slot == contest.open_slot })
      and timetable.get(contest.open_slot) is some(rival)
      and due_minute(rival, contest.open_slot.week) >= open_from
  }

  var contests = Map<Slot, Contest>()
  if candidates.all(candidate => timetable.due(candidate.slot) < open_from) { return contests }

  for group in rival_groups(candidates) {
    latest = group.max_by(rival => timetable.due(rival.slot)) else panic("a group has a candidate")
    open_slot = latest.slot
    if timetable.due(open_slot) < open_from { continue }

    may_lose_flight =
      group.any(rival => vacant.has(rival.slot) and timetable.due(rival.slot) >= open_from)
    initial = Contest { open_slot, has_on_time_flight: false, may_lose_flight }
    for candidate in group {
      edit contest = contests.get_or_insert(candidate.slot, initial)
      if candidate.is_on_time { contest.has_on_time_flight = true }
    }
  }

  contests
}

// Whether the candidate's slot or flight is taken for good.
fn Matching.rules_out(self, candidate: Candidate, unsettled: Map<Slot, Contest>) -> Bool {
  (@flight_of.has(candidate.slot) and not unsettled.has(candidate.slot))
    or (@slot_of.get(candidate.flight) is some(slot) and not unsettled.has(slot))
}

fn Matching.has_room_for(self, candidate: Candidate) -> Bool {
  not @flight_of.has(candidate.slot) and not @slot_of.has(candidate.flight)
}

fn Matching.add_best(edit self, candidates: [Candidate]) {
  claim every slot, flight in @flight_of {
    (old @flight_of).get(slot) == flight or offers(candidates, slot, flight)
  }

  claim every slot, flight in old @flight_of { @flight_of.get(slot) == flight }
  claim every flight, slot in old @slot_of { @slot_of.get(flight) == slot }
  claim every candidate in candidates { not @has_room_for(candidate) }
  claim identical(@contests, old @contests)

  for group in rival_groups(candidates) {
    for chosen in choose(group) { @pair(chosen.slot, chosen.flight) }
  }

  if candidates.any(candidate => @has_room_for(candidate)) {
    panic("the largest matching leaves no slot and flight that could be paired")
  }
}

spec fn offers(candidates: [Candidate], slot: Slot, flight: Int) -> Bool {
  any candidate in candidates { candidate.slot == slot and candidate.flight == flight }
}

// Every flight that could use the slot is a candidate for it.
spec fn has_all_for(
  candidates: [Candidate],
  slot: Slot,
  timetable: Timetable,
  flights: [Flight],
  windows: Windows,
) -> Bool {
  every flight in 0..flights.size {
    if is_fair(slot, flight, timetable, flights, windows) { offers(candidates, slot, flight) }
  }
}

spec fn is_described(
  candidate: Candidate,
  timetable: Timetable,
  flights: [Flight],
  windows: Windows,
) -> Bool {
  timetable.get(candidate.slot) is some(on_date)
    and flights.get(candidate.flight) is some(flight)
    and candidate.has_own_number == flight.has_number_of(on_date)
    and candidate.is_on_time
      == ((minute_of(flight.time) - due_minute(on_date, candidate.slot.week)).abs()
        <= windows.on_time_minutes)
}

// The candidates' order settles ties, so it mustn't depend on the order of the input. Their slots
// are in order of priority, which is by their series' id and then earliest first.
fn find_candidates(
  timetable: Timetable,
  held: [Slot],
  flights: [Flight],
  windows: Windows,
) -> List<Candidate> {
  claim every candidate in result {
    held.has(candidate.slot)
      and is_fair(candidate.slot, candidate.flight, timetable, flights, windows)
  }

  claim every candidate in result { is_described(candidate, timetable, flights, windows) }
  claim every slot in held { has_all_for(result, slot, timetable, flights, windows) }

  log = FlightLog.new(flights, List.filled_by(flights.size, index => index))
  var candidates = List<Candidate>()
  slots = held.sorted_by(slot => (timetable.listed[slot.series].id[..], slot.week))
  for at, slot in slots {
    invariant every done in 0..at {
      has_all_for(candidates, slots[done], timetable, flights, windows)
    }

    on_date = timetable.on(slot)
    near = log.near(on_date, slot.week, windows)
    prove every index in 0..flights.size {
      if is_fair(slot, index, timetable, flights, windows) { near.has(index) }
    }

    for index in near {
      invariant every done in 0..at {
        has_all_for(candidates, slots[done], timetable, flights, windows)
      }

      flight = flights[index]
      if not can_use(flight, on_date, slot.week, windows) { continue }

      late = flight.minutes_late(on_date, slot.week)
      candidates.push(Candidate {
        slot,
        flight: index,
        minute: minute_of(flight.time),
        has_own_number: flight.has_number_of(on_date),
        has_own_route: flight.route == on_date.route,
        is_on_time: windows.is_on_time(late),
        minutes_off: late.abs(),
      })
    }
  }

  candidates
}

// The candidates as a graph, with an edge from each one's slot to its flight.
data Links { node_count: Size, edges: List<(Int, Int)> }
type Node = slot(Slot) | flight(Size)

fn Links.new(candidates: [Candidate]) -> Links {
  var numbers = Map<Node, Int>(), edges = List<(Int, Int)>()
  for candidate in candidates {
    from = numbers.get_or_insert(:slot(candidate.slot), numbers.size)
    to = numbers.get_or_insert(:flight(candidate.flight), numbers.size)
    edges.push((from, to))
  }

  Links { node_count: numbers.size, edges }
}

// Splits candidates into groups that share no slot or flight, so that each is a small problem.
fn rival_groups(candidates: [Candidate]) -> List<List<Candidate>> {
  claim every group in result {
    every candidate in group { candidates.has(candidate) }
  }

  links = Links.new(candidates)
  linked = graph.Graph.from_edges(links.node_count, links.edges) else panic("the graph fits")
  components = linked.connected_components()
  var groups = List.filled(components.count, List<Candidate>())
  for index, (from, _) in links.edges { groups[components.labels[from]].push(candidates[index]) }
  groups
}

// Gives flights to as many slots as possible, going by their numbers first. But numbers get swapped
// and reused, so those slots then trade flights, or take spare ones, if that puts more on time.
fn choose(candidates: [Candidate]) -> List<Candidate> {
  claim every chosen in result { candidates.has(chosen) }

  if candidates.size == 1 { return copy candidates }

  draft = settle_ties(:slots, candidates, cheapest(candidates, candidate => candidate.cost()))

  // Another slot may count on a flight that the first round leaves spare, so that tie matters too.
  if draft.all(chosen => chosen.is_punctual()) {
    return settle_ties(:flights, candidates.sorted_by(candidate => candidate.minute), draft)
  }

  if draft.all(candidate => candidate.is_on_time) { return draft }

  // No slot takes a worse time, or a shuttle that's always late could pass most of its flights off
  // as the next slot's.
  drafted = Map.of(draft, candidate => (candidate.slot, candidate))
  no_worse = candidates.filter(candidate => {
    drafted.get(candidate.slot) is some(first)
      and (candidate.is_on_time or candidate.minutes_off <= first.minutes_off)
  })

  cheapest(no_worse, candidate => candidate.cost_in_place_of(drafted[candidate.slot]))
}

// The slot's own number matters most, then its route, and then how close the time is.
fn Candidate.cost(self) -> u32 {
  number_cost = if @has_own_number { 0 } else { 1 << 30 }
  route_cost = if @has_own_route { 0 } else { 1 << 22 }
  u32(number_cost + route_cost + @minutes_off)
}

// In a trade, being on time matters most, then leaving a slot alone, and then the time.
fn Candidate.cost_in_place_of(self, first: Candidate) -> u32 {
  mistimed_cost = if @is_on_time { 0 } else { 1 << 30 }
  change_cost = if @flight == first.flight { 0 } else { (1 << 20) + @minutes_off }
  u32(mistimed_cost + change_cost)
}

// Picks as many candidates as possible that share no slot or flight, at the least cost.
fn cheapest(candidates: [Candidate], cost_of: fn(Candidate) -> u32) -> List<Candidate> {
  claim every chosen in result { candidates.has(chosen) }

  // One unit can flow from the source into each slot, and from each flight into the sink.
  links = Links.new(candidates)
  source = links.node_count
  sink = source + 1
  var edges = copy links.edges
  for slot in Set.of(links.edges.map(edge => edge.0)) { edges.push((source, slot)) }
  for flight in Set.of(links.edges.map(edge => edge.1)) { edges.push((flight, sink)) }

  var costs = candidates.map(cost_of)
  costs.grow_to(edges.size, 0)
  network = graph.Network.from_edges(sink + 1, edges) else panic("the graph fits")
  flow =
    network.min_cost_flow(source, sink, List.filled(edges.size, u32(1)), costs, candidates.size)

  var chosen = List<Candidate>()
  for index, candidate in candidates {
    if flow.edge_flows[index] > 0 { chosen.push(candidate) }
  }

  chosen
}
