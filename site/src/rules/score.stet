// The score combines the lights that still glow with the growth that was saved.
import ./glow { Trail, joined_mushrooms, leads_from_food, lights }
import ./lattice { Pore, Strand }
import ./level { Growth }
import ./network { Network }
import ./slug { choose_bites, is_fair }

pub const points_per_light = 100

pub type Stars = Int where 0 <= it <= 3

pub data Score { lights: Size, saved: Growth }

pub data Attack { bites: List<Strand>, score: Score }

// A dark log scores nothing, or the way to save the most would be not to play.
pub fn Score.points(self) -> Int {
  claim result == if @lights == 0 { 0 } else { 100 * @lights + @saved }

  if @lights == 0 { 0 } else { @lights * points_per_light + @saved }
}

// It never pays to let a mushroom go dark, however much growth that saves.
pub proof fn lights_come_first(brighter: Score, dimmer: Score) {
  claim if brighter.lights > dimmer.lights { brighter.points() > dimmer.points() }
}

// There's a star for any light, one for as many lights as the target, and one for its points.
pub fn Score.stars(self, target: Score) -> Stars {
  claim (result >= 1) == (@lights > 0)
  claim (result >= 2) == (@lights > 0 and @lights >= target.lights)
  claim (result == 3) == (@lights > 0 and @points() >= target.points())

  if @lights == 0 { return 0 }
  if @lights < target.lights { return 1 }
  if @points() < target.points() { 2 } else { 3 }
}

// A try that scores more never earns fewer stars, so a log's best points and stars go together.
pub proof fn more_points_never_cost_a_star(better: Score, worse: Score, target: Score) {
  claim if better.points() >= worse.points() { better.stars(target) >= worse.stars(target) }
}

pub spec fn is_attack_on(network: Network, outcome: Attack) -> Bool {
  (level, score) = (network.level, outcome.score)

  // The score counts no more lights than any bites would leave.
  is_worst = every other: [Strand] {
    if other.size <= level.slugs { score.lights <= joined_mushrooms(network, other) }
  }

  is_fair(network, outcome.bites)
    and is_worst
    and score.lights == joined_mushrooms(network, outcome.bites)
    and score.saved == level.growth - network.strands.sum(strand => level.price(strand))
}

pub spec fn is_score_of(network: Network, score: Score) -> Bool {
  any outcome: Attack { is_attack_on(network, outcome) and outcome.score == score }
}

// The order in which a network's strands grew makes no difference to its score.
pub proof fn order_makes_no_difference(a: Network, b: Network) {
  require a.level == b.level and is_permutation(a.strands, b.strands)
  claim every of_a: Score, of_b: Score {
    if is_score_of(a, of_a) and is_score_of(b, of_b) { of_a == of_b }
  }

  prove every bites: [Strand] { joined_mushrooms(a, bites) == joined_mushrooms(b, bites) } by {
    prove every trail: Trail, end: Pore {
      leads_from_food(a, bites, trail, end) == leads_from_food(b, bites, trail, end)
    }
  }
}

pub fn attack(network: Network) -> Attack {
  claim is_attack_on(network, result)
  claim never panics
  claim terminates

  bites = choose_bites(network)
  Attack { score: Score { lights: lights(network, bites), saved: network.growth_left }, bites }
}
