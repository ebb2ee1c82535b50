// A mushroom glows exactly when an unbroken path joins it to food.
import ./lattice { Pore, Strand, pore_count }
import ./network { Network }

// For each pore, whether food reaches it.
pub type Fed = [Bool; pore_count]

// A strand that hasn't been bitten runs between the two pores.
pub spec fn is_unbroken(network: Network, bites: [Strand], a: Pore, b: Pore) -> Bool {
  any strand in network.strands {
    not bites.has(strand)
      and ((strand.low == a and strand.high == b) or (strand.low == b and strand.high == a))
  }
}

// The pores along a path, which may be of any length.
pub spec data Trail { pores: [Pore] }

pub spec fn leads_from_food(network: Network, bites: [Strand], trail: Trail, end: Pore) -> Bool {
  pores = trail.pores
  pores.size > 0
    and network.level.food.has(pores[0])
    and pores[pores.size - 1] == end
    and every i in 1..pores.size { is_unbroken(network, bites, pores[i - 1], pores[i]) }
}

pub spec fn is_joined_to_food(network: Network, bites: [Strand], pore: Pore) -> Bool {
  any trail: Trail { leads_from_food(network, bites, trail, pore) }
}

pub spec fn joined_mushrooms(network: Network, bites: [Strand]) -> Int {
  network.level.mushrooms.count(mushroom => is_joined_to_food(network, bites, mushroom))
}

// Spreads food along the unbitten strands until it can go no further.
pub fn fed_pores(network: Network, bites: [Strand]) -> Fed {
  claim every pore: Pore { result[pore] == is_joined_to_food(network, bites, pore) }

  var fed = [false; pore_count]
  for patch in network.level.food {
    prove leads_from_food(network, bites, Trail { pores: [patch] }, patch)
    fed[patch] = true
  }

  loop {
    decreases unfed_count(fed)

    if not spread(network, bites, edit fed) { break }
  }

  proof paths_stay_fed(network, bites, fed)
  fed
}

// How many mushrooms glow once these strands have been bitten through.
pub fn lights(network: Network, bites: [Strand]) -> Int {
  claim result == joined_mushrooms(network, bites)

  fed = fed_pores(network, bites)
  network.level.mushrooms.count(mushroom => fed[mushroom])
}

// No unbitten strand has food at just one end.
spec fn is_settled(network: Network, bites: [Strand], fed: Fed) -> Bool {
  every strand in network.strands { bites.has(strand) or fed[strand.low] == fed[strand.high] }
}

spec fn unfed_count(fed: Fed) -> Int { fed.count(is_fed => not is_fed) }

// Goes over the strands once, and returns whether that fed any more pores.
fn spread(network: Network, bites: [Strand], edit fed: Fed) -> Bool {
  proved require every pore: Pore {
    if fed[pore] { is_joined_to_food(network, bites, pore) }
  }

  claim every pore: Pore {
    if fed[pore] { is_joined_to_food(network, bites, pore) }
  }

  claim every pore: Pore {
    if (old fed)[pore] { fed[pore] }
  }

  claim result or is_settled(network, bites, fed)
  claim if result { unfed_count(fed) < unfed_count(old fed) }

  var has_spread = false
  for strand in network.strands {
    // Food only ever reaches a pore along a path.
    invariant every pore: Pore {
      if fed[pore] { is_joined_to_food(network, bites, pore) }
    }

    invariant unfed_count(fed) + (if has_spread { 1 } else { 0 }) <= unfed_count(old fed)

    if fed[strand.low] == fed[strand.high] or bites.has(strand) { continue }

    // Whichever end is fed, its path goes on to the other.
    proof path_goes_on(network, bites, strand.low, strand.high)
    proof path_goes_on(network, bites, strand.high, strand.low)
    fed[strand.low] = true
    fed[strand.high] = true
    has_spread = true
  }

  has_spread
}

proof fn path_goes_on(network: Network, bites: [Strand], from: Pore, to: Pore) {
  require is_unbroken(network, bites, from, to)
  claim if is_joined_to_food(network, bites, from) { is_joined_to_food(network, bites, to) }

  prove every trail: Trail {
    if leads_from_food(network, bites, trail, from) {
      leads_from_food(network, bites, Trail { pores: trail.pores + [to] }, to)
    }
  }
}

// Once food has stopped spreading, it has reached the end of every path.
proof fn paths_stay_fed(network: Network, bites: [Strand], fed: Fed) {
  require is_settled(network, bites, fed)
  require every pore in network.level.food { fed[pore] }
  claim every pore: Pore {
    if is_joined_to_food(network, bites, pore) { fed[pore] }
  }

  // A path starts at food, and each fed pore on it feeds the next.
  prove every trail: Trail, end: Pore {
    if leads_from_food(network, bites, trail, end) {
      every i in 0..trail.pores.size { fed[trail.pores[i]] }
    }
  }
}
