// Chooses among the candidates that compete in one round.
part of matching

// Gives flights to as many slots as possible, going by their numbers first. But numbers get swapped
// and reused, so those slots then trade flights, or take spare ones, if that puts more on time.
fn choose(candidates: [Candidate]) -> List<Candidate> {
  claim every chosen in result { candidates.has(chosen) }

  if candidates.size == 1 { return copy candidates }

  draft = settle_ties(:slots, candidates, cheapest(candidates, candidate => candidate.cost()))

  // Another slot may count on a flight that the first round leaves spare, so that tie matters too.
  if draft.all(chosen => chosen.is_punctual()) {
    return settle_ties(:flights, candidates.sorted_by(candidate => candidate.minute), draft)
  }

  if draft.all(candidate => candidate.is_on_time) { return draft }

  // No slot takes a worse time, or a shuttle that's always late could pass most of its flights off
  // as the next slot's.
  drafted = Map.of(draft, candidate => (candidate.slot, candidate))
  no_worse = candidates.filter(candidate => {
    drafted.get(candidate.slot) is some(first)
      and (candidate.is_on_time or candidate.minutes_off <= first.minutes_off)
  })

  cheapest(no_worse, candidate => candidate.cost_in_place_of(drafted[candidate.slot]))
}

// The slot's own number matters most, then its route, and then how close the time is.
fn Candidate.cost(self) -> u32 {
  number_cost = if @has_own_number { 0 } else { 1 << 30 }
  route_cost = if @has_own_route { 0 } else { 1 << 22 }
  u32(number_cost + route_cost + @minutes_off)
}

// In a trade, being on time matters most, then leaving a slot alone, and then the time.
fn Candidate.cost_in_place_of(self, first: Candidate) -> u32 {
  mistimed_cost = if @is_on_time { 0 } else { 1 << 30 }
  change_cost = if @flight == first.flight { 0 } else { (1 << 20) + @minutes_off }
  u32(mistimed_cost + change_cost)
}

// Picks as many candidates as possible that share no slot or flight, at the least cost.
fn cheapest(candidates: [Candidate], cost_of: fn(Candidate) -> u32) -> List<Candidate> {
  claim every chosen in result { candidates.has(chosen) }

  // One unit can flow from the source into each slot, and from each flight into the sink.
  links = Links.new(candidates)
  source = links.node_count
  sink = source + 1
  var edges = copy links.edges
  for slot in Set.of(links.edges.map(edge => edge.0)) { edges.push((source, slot)) }
  for flight in Set.of(links.edges.map(edge => edge.1)) { edges.push((flight, sink)) }

  var costs = candidates.map(cost_of)
  costs.grow_to(edges.size, 0)
  network = graph.Network.from_edges(sink + 1, edges) else panic("the graph fits")
  flow =
    network.min_cost_flow(source, sink, List.filled(edges.size, u32(1)), costs, candidates.size)

  var chosen = List<Candidate>()
  for index, candidate in candidates {
    if flow.edge_flows[index] > 0 { chosen.push(candidate) }
  }

  chosen
}

// The candidates as a graph, with an edge from each one's slot to its flight.
data Links { node_count: Size, edges: List<(Int, Int)> }
type Node = slot(Slot) | flight(Size)

fn Links.new(candidates: [Candidate]) -> Links {
  var numbers = Map<Node, Int>(), edges = List<(Int, Int)>()
  for candidate in candidates {
    from = numbers.get_or_insert(:slot(candidate.slot), numbers.size)
    to = numbers.get_or_insert(:flight(candidate.flight), numbers.size)
    edges.push((from, to))
  }

  Links { node_count: numbers.size, edges }
}

// Splits candidates into groups that share no slot or flight, so that each is a small problem.
fn rival_groups(candidates: [Candidate]) -> List<List<Candidate>> {
  claim every group in result {
    every candidate in group { candidates.has(candidate) }
  }

  links = Links.new(candidates)
  linked = graph.Graph.from_edges(links.node_count, links.edges) else panic("the graph fits")
  components = linked.connected_components()
  var groups = List.filled(components.count, List<Candidate>())
  for index, (from, _) in links.edges { groups[components.labels[from]].push(candidates[index]) }
  groups
}
