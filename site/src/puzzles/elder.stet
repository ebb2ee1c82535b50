// The elder is a fungus that has lived in each log before, and sets the score to match. It searches
// by tearing a hole in its network and growing it back. What it finds is good, but may not be the
// best, and it's scored by the same rules as the player's.
import random { Rng }
import ../rules/lattice { steps_between }
import ../rules/level { Level }
import ../rules/network { Network }
import ../rules/score { points_per_light }
import ./routes { all_strands, separate_routes }

// A regrown network is kept even if it's this many points worse, to get out of dead ends.
const patience = 2

// A network that the search has come up with.
data Candidate { strands: List<Int> = [], lights: Int = 0, cost: Int = 0 }

fn Candidate.merit(self) -> Int { @lights * points_per_light - @cost }

pub fn elder_network(level: Level, rounds: Int) -> Network {
  var rng = random.new(1), current = Candidate {}, best = Candidate {}
  for _ in 0..rounds {
    next = regrow(level, torn(current, edit rng), edit rng)
    if next.merit() > best.merit() { best = next }
    if next.merit() >= current.merit() - patience { current = next }
  }

  Network.regrown(level, best.strands.map(strand => all_strands[strand]))
}

fn torn(candidate: Candidate, edit rng: Rng) -> List<Int> {
  center = all_strands[rng.choice(candidate.strands) else return []].low
  radius = rng.below(7)
  candidate.strands.filter(strand => steps_between(all_strands[strand].low, center) > radius)
}

// Makes each mushroom safe in turn, unless there isn't the growth for it.
fn regrow(level: Level, remains: [Int], edit rng: Rng) -> Candidate {
  var prices = rough_prices(level, edit rng), candidate = Candidate {}
  for strand in remains { prices[strand] = 2 }

  for mushroom in rng.sample(level.mushrooms, level.mushrooms.size) {
    routes = separate_routes(mushroom, level.food, prices, level.slugs + 1) else continue
    added = routes.filter(strand => not candidate.strands.has(strand))
    cost = candidate.cost + added.sum(strand => level.price(all_strands[strand]))
    if cost > level.growth { continue }
    for strand in added { prices[strand] = 1 }
    candidate = Candidate { strands: candidate.strands + added, lights: candidate.lights + 1, cost }
  }

  candidate
}

// These are scaled up, so that a strand that's already there is nearly free. Their noise makes each
// round try other ways.
fn rough_prices(level: Level, edit rng: Rng) -> List<Int?> {
  var prices = List<Int?>()
  for strand in all_strands {
    prices.push(if level.is_open(strand) { 30 * level.price(strand) + rng.below(12) } else { none })
  }

  prices
}
