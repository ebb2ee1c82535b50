// The slug always picks a bite that cuts off the greatest number of mushrooms. Two slugs plan
// together, and pick the pair of bites that does.
import ./glow { Trail, is_joined_to_food, joined_mushrooms, leads_from_food, lights }
import ./lattice { Pore, Strand, steps_between }
import ./network { Network }

// Beyond this many steps, more room makes a bite no easier to see.
const ample_room = 4

// Returns one bite for each slug, or fewer if there aren't enough strands to go round.
pub fn choose_bites(network: Network) -> List<Strand> {
  claim is_fair(network, result)
  claim every other: [Strand] {
    if other.size <= network.level.slugs {
      joined_mushrooms(network, result) <= joined_mushrooms(network, other)
    }
  }

  plans = possible_plans(network)
  worst = plans.min_by(plan => (lights(network, plan), -elbow_room(network, plan)))
    else panic("there's always a plan")

  // Any other bites are part of some plan, and the rest of that plan can only do more harm.
  prove every other: [Strand] {
    if other.size <= network.level.slugs {
      joined_mushrooms(network, worst) <= joined_mushrooms(network, other)
    }
  } by {
    some_plan_covers(network, plans, other)
    prove every plan in plans {
      if covers(network, plan, other) {
        joined_mushrooms(network, plan) <= joined_mushrooms(network, other)
      }
    } by {
      more_bites_never_help(network, plan, other)
    }
  }

  worst
}

// Each slug bites once, and bites a strand of the network that the other slug doesn't.
pub spec fn is_fair(network: Network, bites: [Strand]) -> Bool {
  bites.size == min(network.level.slugs, network.strands.size)
    and (every bite in bites { network.strands.has(bite) })
    and (bites.size < 2 or bites[0] != bites[1])
}

fn possible_plans(network: Network) -> List<List<Strand>> {
  claim every plan in result { is_fair(network, plan) }
  claim is_complete(network, result)

  strands = network.strands
  if strands.size <= network.level.slugs { return [strands] }
  if network.level.slugs == 1 { return strands.map(strand => [strand].list()) }
  pairs_of(strands)
}

fn pairs_of(strands: [Strand]) -> List<List<Strand>> {
  claim every pair in result { is_pair_from(strands, pair) }
  claim has_pairs(result, strands, strands.size)

  var pairs = List<List<Strand>>()
  for later in 0..strands.size {
    for earlier in 0..later {
      invariant has_pairs(pairs, strands, later)
      invariant every done in 0..earlier { has_both(pairs, strands[done], strands[later]) }

      pairs.push([strands[earlier], strands[later]])
    }
  }

  pairs
}

// This only settles ties. Slugs prefer to be out in the open and apart, where they can be seen.
fn elbow_room(network: Network, bites: [Strand]) -> Int {
  var room = 0
  for bite in bites {
    room += min(room_from(network.level.food, bite), room_from(network.level.mushrooms, bite))
  }

  if bites is [first, second] { room += 2 * room_from([first.low, first.high], second) }
  room
}

fn room_from(pores: [Pore], bite: Strand) -> Int {
  var room = 2 * ample_room
  for pore in pores {
    room = min(room, steps_between(pore, bite.low) + steps_between(pore, bite.high))
  }

  room
}

spec fn is_pair_from(strands: [Strand], pair: [Strand]) -> Bool {
  pair.size == 2 and any later in 0..strands.size {
    any earlier in 0..later { pair[0] == strands[earlier] and pair[1] == strands[later] }
  }
}

spec fn has_both(plans: [List<Strand>], a: Strand, b: Strand) -> Bool {
  any plan in plans { plan.has(a) and plan.has(b) }
}

// Any two of the first `count` strands are together in some plan.
spec fn has_pairs(plans: [List<Strand>], strands: [Strand], count: Int) -> Bool {
  every later in 0..count {
    every earlier in 0..later { has_both(plans, strands[earlier], strands[later]) }
  }
}

// The plans include every strand, and every two strands if there are two slugs.
spec fn is_complete(network: Network, plans: [List<Strand>]) -> Bool {
  plans.size > 0 and every a in network.strands {
    every b in network.strands {
      if a == b or network.level.slugs == 2 { has_both(plans, a, b) }
    }
  }
}

// The plan bites every strand of the network that the other bites do.
spec fn covers(network: Network, plan: [Strand], other: [Strand]) -> Bool {
  every bite in other {
    if network.strands.has(bite) { plan.has(bite) }
  }
}

proof fn some_plan_covers(network: Network, plans: [List<Strand>], other: [Strand]) {
  require is_complete(network, plans) and other.size <= network.level.slugs
  claim any plan in plans { covers(network, plan, other) }
}

pub proof fn more_bites_never_help(network: Network, more: [Strand], fewer: [Strand]) {
  require covers(network, more, fewer)
  claim joined_mushrooms(network, more) <= joined_mushrooms(network, fewer)

  prove every trail: Trail, end: Pore {
    if leads_from_food(network, more, trail, end) { leads_from_food(network, fewer, trail, end) }
  }
}
