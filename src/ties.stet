// Settles who's left out, when several matchings are equally large and cheap.
//
// The flow may find any of them, and which one depends on every candidate in the group. So an
// unrelated flight could otherwise take a date's flight away, and undo a pattern of wrong times.
part of matching

type Side = slots | flights

// A candidate as one side sees it: a slot bids for a flight, or a flight for a slot. Both are
// numbered as in Links, and the bidder with the lowest number has priority.
data Bid { bidder: Int, prize: Int, cost: i32 }

// The winning bid for each prize.
type Winners = Map<Int, Bid>

// Of the matchings that are as good as `best`, returns the one that includes the slots, or the
// flights, that come first in `candidates`. The same ones on the other side are included.
fn settle_ties(side: Side, candidates: [Candidate], best: [Candidate]) -> List<Candidate> {
  claim every chosen in result { candidates.has(chosen) }

  links = Links.new(candidates)
  flight_of = Map.of(best, chosen => (chosen.slot, chosen.flight))
  var bids = List<Bid>(), winners = Winners()
  for index, candidate in candidates {
    (slot, flight) = links.edges[index]
    (bidder, prize) = if side == :slots { (slot, flight) } else { (flight, slot) }
    bids.push(Bid { bidder, prize, cost: i32(candidate.cost()) })
    if flight_of.get(candidate.slot) == candidate.flight { winners[prize] = bids[index] }
  }

  included = Set.of(winners.map((_, bid) => bid.bidder))
  left_out = Set.of(bids.map(bid => bid.bidder)).difference(included).keys()
  if not left_out.is_empty() {
    // A bidder that gives way has the least priority in its tie, so it needs no turn of its own.
    ties = Ties.new(links.node_count, bids, winners, left_out)
    for bidder in left_out { ties.bring_in(bidder, edit winners) }
  }

  var chosen = List<Candidate>()
  for index, bid in bids {
    if winners.get(bid.prize) == bid { chosen.push(candidates[index]) }
  }

  chosen
}

// In a chain, a bidder that's left out takes another's prize, which takes a third's, and so on,
// until the last goes without. No chain lowers the total cost, and a tie is one that adds nothing.
// These stay true as prizes are passed along such chains.
data Ties {
  steps: Map<Int, List<Bid>>,  // each bidder's bids that are on a cheapest chain
  dispensable: Set<Int>,       // the bidders that some equally good matching leaves out
}

fn Ties.new(node_count: Size, bids: [Bid], winners: Winners, left_out: [Int]) -> Ties {
  rivals = bids.filter(bid => winners.has(bid.prize))
  edges = rivals.map(bid => (bid.bidder, winners[bid.prize].bidder))
  added_costs = rivals.map(bid => bid.cost - winners[bid.prize].cost)
  network = graph.Network.from_edges(node_count, edges) else panic("the graph fits")

  // allow(slow-guard): it looks at each start once, as the search does anyway.
  chains = network.bellman_ford(left_out, added_costs) catch _ {
    panic("no trade makes the cheapest matching cheaper")
  }

  var ties = Ties { steps: Map(), dispensable: Set() }
  for index, (from, to) in edges {
    cost = chains.cost(from) else continue
    if cost == 0 { ties.dispensable.add(from) }
    if chains.cost(to) == cost + added_costs[index] {
      ties.steps.get_or_insert(from, []).push(rivals[index])
    }
  }

  ties
}

// Gives this bidder a prize, if one with less priority can go without at no cost.
fn Ties.bring_in(self, bidder: Int, edit winners: Winners) {
  var pending: List<Int> = [bidder], displaced_by = Map<Int, Bid>(), loser = bidder
  while pending.pop() is some(next) {
    if @dispensable.has(next) { loser = max(loser, next) }
    for bid in @steps.get(next) else [] {
      winner = winners[bid.prize].bidder
      if displaced_by.has(winner) { continue }
      displaced_by[winner] = bid
      pending.push(winner)
    }
  }

  while displaced_by.get(loser) is some(bid) {
    winners[bid.prize] = bid
    loser = bid.bidder
  }
}
