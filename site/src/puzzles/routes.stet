// Finds the cheapest routes from a mushroom to food that have no strand in common. With one more
// of those than there are slugs, a mushroom is safe. This is a minimum-cost flow.
import ../rules/lattice { Pore, Strand, neighbors, pore_count, strand_between }

// Every strand that a log could have. The search knows each one by its position here.
pub const all_strands = list_strands()

const exits = List.filled_by(pore_count, pore => exits_from(Pore(pore)))

// A way out of a pore. Its direction is 1 from the strand's low end, and -1 from its high end.
data Exit { from: Pore, to: Pore, strand: Int, direction: Int }

// `prices` has none for a strand that can't be grown. Returns the strands that the routes use.
pub fn separate_routes(mushroom: Pore, food: [Pore], prices: [Int?], count: Int) -> List<Int>? {
  var flow = List.filled(all_strands.size, 0), used = List<Int>()
  for _ in 0..count {
    for exit in try cheapest_route(mushroom, food, prices, flow) {
      flow[exit.strand] += exit.direction
      if not used.has(exit.strand) { used.push(exit.strand) }
    }
  }

  used.filter(strand => flow[strand] != 0)
}

// A route may go against an earlier one. That cancels the strand for both, and refunds its price.
fn cheapest_route(start: Pore, food: [Pore], prices: [Int?], flow: [Int]) -> List<Exit>? {
  unreached = 1_000_000
  var cost = [unreached; pore_count], arrival = List<Exit?>.filled(pore_count, none)
  var waiting = Deque<Pore>()
  cost[start] = 0
  waiting.push_back(start)
  while waiting.pop_front() is some(pore) {
    for exit in exits[pore] {
      price = prices[exit.strand] else continue
      if flow[exit.strand] == exit.direction { continue }
      total = cost[pore] + if flow[exit.strand] == 0 { price } else { -price }
      if total >= cost[exit.to] { continue }
      cost[exit.to] = total
      arrival[exit.to] = exit
      waiting.push_back(exit.to)
    }
  }

  var here = try food.min_by(patch => cost[patch]), route = List<Exit>()
  if cost[here] == unreached { return none }
  while arrival[here] is some(exit) {
    route.push(exit)
    here = exit.from
  }

  route
}

fn list_strands() -> List<Strand> {
  var strands = List<Strand>()
  for pore in 0..pore_count {
    for other in neighbors(pore) {
      if pore < other and strand_between(pore, other) is some(strand) { strands.push(strand) }
    }
  }

  strands
}

fn exits_from(from: Pore) -> List<Exit> {
  var found = List<Exit>()
  for strand, ends in all_strands {
    if ends.low == from {
      found.push(Exit { from, to: ends.high, strand, direction: 1 })
    }

    if ends.high == from {
      found.push(Exit { from, to: ends.low, strand, direction: -1 })
    }
  }

  found
}
