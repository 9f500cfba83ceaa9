// Settles which slots get a flight, when several matchings are equally large and cheap.
//
// The flow may find any of them, and which one depends on every candidate in the group. So an
// unrelated flight could otherwise take a date's flight away, and undo a pattern of wrong times.
part of matching

// The candidate that has each flight.
type Takers = Map<Size, Candidate>

// Of the matchings that are as good as `best`, returns the one that gives flights to the slots that
// come first in `candidates`. No other flight is moved.
fn settle_ties(candidates: [Candidate], take best: List<Candidate>) -> List<Candidate> {
  claim every chosen in result { candidates.has(chosen) or (old best).has(chosen) }

  slots = Set.of(candidates.map(candidate => candidate.slot)).keys()
  if best.size == slots.size { return best }

  var takers = Map.of(best, chosen => (chosen.flight, chosen))
  served = Set.of(best.map(chosen => chosen.slot))
  left_out = slots.filter(slot => not served.has(slot))
  ties = Ties.new(candidates, slots, left_out, takers)

  // A slot that gives way has the least priority of its tie, so it never needs a turn of its own.
  for slot in left_out { ties.claim_flight(slot, edit takers) }

  candidates.filter(candidate => takers.get(candidate.flight)?.slot == candidate.slot)
}

// How slots can pass flights along at no cost. It stays true as they do so.
data Ties {
  rank: Map<Slot, Size>,              // The lowest has priority.
  moves: Map<Slot, List<Candidate>>,  // those that are on a cheapest chain
  dispensable: Set<Slot>,             // the slots that an equally good matching leaves out
}

// In a chain, a slot that's left out takes another's flight, which takes a third's, and so on,
// until the last goes without. None lowers the total cost, so the ties are those that add nothing.
fn Ties.new(candidates: [Candidate], slots: [Slot], left_out: [Slot], takers: Takers) -> Ties {
  rank = Map.of_pairs(List.filled_by(slots.size, at => (slots[at], Size(at))))
  moves = candidates.filter(candidate => takers.has(candidate.flight))
  edges: List<(Int, Int)> = moves.map(move => (rank[move.slot], rank[takers[move.flight].slot]))
  costs = moves.map(move => i32(move.cost()) - i32(takers[move.flight].cost()))
  network = graph.Network.from_edges(slots.size, edges) else panic("the graph fits")
  chains = network.bellman_ford(left_out.map(slot => Int(rank[slot])), costs) catch _ {
    panic("no trade makes the cheapest matching cheaper")
  }

  var cheapest_moves = Map<Slot, List<Candidate>>()
  for index, (from, to) in edges {
    if chains.cost(from) is some(cost) and chains.cost(to) == cost + costs[index] {
      cheapest_moves.get_or_insert(moves[index].slot, []).push(moves[index])
    }
  }

  dispensable = Set.of(slots.filter(slot => chains.cost(rank[slot]) == 0))
  Ties { rank, moves: cheapest_moves, dispensable }
}

// Gives this slot a flight, if one with less priority can go without at no cost.
fn Ties.claim_flight(self, slot: Slot, edit takers: Takers) {
  var reached: List<Slot> = [slot], displaced_by = Map<Slot, Candidate>()
  var loser = slot
  while reached.pop() is some(next) {
    if @dispensable.has(next) and @rank[next] > @rank[loser] { loser = next }
    for move in @moves.get(next) else [] {
      holder = takers[move.flight].slot
      if displaced_by.has(holder) { continue }
      displaced_by[holder] = move
      reached.push(holder)
    }
  }

  while displaced_by.get(loser) is some(move) {
    takers[move.flight] = move
    loser = move.slot
  }
}
