// Chooses among the candidates that compete in one round.
part of matching

type Round = punctual | strays | rest

fn choose(round: Round, rivals: [Candidate]) -> List<Candidate> {
  claim every chosen in result { rivals.has(chosen) }

  if rivals.size == 1 { return copy rivals }

  // Every round gives flights to as many slots as it can, at the least cost, with ties going by id.
  draft = settle_ties(:slots, rivals, cheapest(rivals, rival => rival.cost()))
  match round {
    :punctual => with_latest_spare(draft, rivals)
    :strays => draft
    :rest => after_trades(draft, rivals)
  }
}

// Where punctual flights tie, this leaves the later one spare. That tie matters because the last
// round may give the spare to another slot, which a later flight mustn't take it from.
fn with_latest_spare(draft: [Candidate], rivals: [Candidate]) -> List<Candidate> {
  claim every chosen in result { rivals.has(chosen) }

  settle_ties(:flights, rivals.sorted_by(rival => rival.minute), draft)
}

// The draft went by numbers first, but numbers get swapped and reused. So its slots trade flights,
// or take spare ones, if that puts more of them on time.
fn after_trades(take draft: List<Candidate>, rivals: [Candidate]) -> List<Candidate> {
  claim every chosen in result { (old draft).has(chosen) or rivals.has(chosen) }

  if draft.all(chosen => chosen.is_on_time) { return draft }

  // No slot takes a worse time, or a shuttle that's always late could pass most of its flights off
  // as the next slot's.
  drafted = Map.of(draft, chosen => (chosen.slot, chosen))
  no_worse = rivals.filter(rival => {
    drafted.get(rival.slot) is some(first)
      and (rival.is_on_time or rival.minutes_off <= first.minutes_off)
  })

  cheapest(no_worse, rival => rival.cost_in_place_of(drafted[rival.slot]))
}

// The flow adds up the costs of a whole group, so a preference only comes first if it outweighs the
// lesser ones of all the slots that would swap flights for its sake. A flight is at most 10,080
// minutes off, so these are far enough apart for a chain of:
// - 255 slots, for a number against their routes, and 416 for a route against their minutes.
// - 1,014 slots, for being on time against their trades, and 104 for a trade against their minutes.
// Only slots that compete round the clock, or under very long windows, make longer chains. There a
// lesser preference can win, though just as many slots get flights. The costs can't be much further
// apart, since `settle_ties` needs each candidate's to fit in an i32.
const other_number_cost = 1 << 30
const other_route_cost = 1 << 22
const mistimed_cost = 1 << 30
const trade_cost = 1 << 20

// The slot's own number matters most, then its route, and then how close the time is.
fn Candidate.cost(self) -> u32 {
  for_number = if @has_own_number { 0 } else { other_number_cost }
  for_route = if @has_own_route { 0 } else { other_route_cost }
  u32(for_number + for_route + @minutes_off)
}

// In a trade, being on time matters most, then leaving a slot alone, and then the time.
fn Candidate.cost_in_place_of(self, first: Candidate) -> u32 {
  for_timing = if @is_on_time { 0 } else { mistimed_cost }
  for_trade = if @flight == first.flight { 0 } else { trade_cost + @minutes_off }
  u32(for_timing + for_trade)
}

// Picks as many candidates as possible that share no slot or flight, at the least cost.
fn cheapest(candidates: [Candidate], cost_of: fn(Candidate) -> u32) -> List<Candidate> {
  claim every chosen in result { candidates.has(chosen) }

  // One unit can flow from the source into each slot, and from each flight into the sink.
  links = Links.new(candidates)
  source = links.node_count
  sink = source + 1
  var edges = copy links.edges
  for slot in Set.of(links.edges.map(edge => edge.0)) { edges.push((source, slot)) }
  for flight in Set.of(links.edges.map(edge => edge.1)) { edges.push((flight, sink)) }

  var costs = candidates.map(cost_of)
  costs.grow_to(edges.size, 0)
  network = graph.Network.from_edges(sink + 1, edges) else panic("the graph fits")
  flow =
    network.min_cost_flow(source, sink, List.filled(edges.size, u32(1)), costs, candidates.size)

  var chosen = List<Candidate>()
  for index, candidate in candidates {
    if flow.edge_flows[index] > 0 { chosen.push(candidate) }
  }

  chosen
}

// The candidates as a graph, with an edge from each one's slot to its flight.
data Links { node_count: Size, edges: List<(Int, Int)> }
type Node = slot(Slot) | flight(Size)

fn Links.new(candidates: [Candidate]) -> Links {
  var numbers = Map<Node, Int>(), edges = List<(Int, Int)>()
  for candidate in candidates {
    from = numbers.get_or_insert(:slot(candidate.slot), numbers.size)
    to = numbers.get_or_insert(:flight(candidate.flight), numbers.size)
    edges.push((from, to))
  }

  Links { node_count: numbers.size, edges }
}

// Splits candidates into groups that share no slot or flight, so that each is a small problem.
fn rival_groups(candidates: [Candidate]) -> List<List<Candidate>> {
  claim every group in result {
    every candidate in group { candidates.has(candidate) }
  }

  links = Links.new(candidates)
  linked = graph.Graph.from_edges(links.node_count, links.edges) else panic("the graph fits")
  components = linked.connected_components()
  var groups = List.filled(components.count, List<Candidate>())
  for index, (from, _) in links.edges { groups[components.labels[from]].push(candidates[index]) }
  groups
}
