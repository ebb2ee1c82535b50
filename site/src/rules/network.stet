// The strands that have been grown in a log, and what they cost.
import ./lattice { Pore, Strand }
import ./level { Growth, Level }

pub type Refusal = knot | out_of_growth

pub type Network {
  pub readonly level: Level,
  pub readonly strands: List<Strand>,
  pub readonly growth_left: Growth,
}
  // Threads drawn on top of each other count as one strand.
  claim every later in 0..@strands.size {
    every earlier in 0..later { @strands[earlier] != @strands[later] }
  }
  // Each strand is paid for once, out of the log's growth.
  claim @growth_left + @strands.sum(strand => @level.price(strand)) == @level.growth
  claim every strand in @strands { @level.is_open(strand) }

pub fn Network.new(level: Level) -> Network {
  claim result.level == level and result.strands.is_empty()

  Network { level, strands: [], growth_left: level.growth }
}

// Grows the strands afresh in an empty log.
pub fn Network.regrown(level: Level, strands: [Strand]) -> Network {
  claim result.level == level and result.strands == grown_in_turn(level, [], strands)

  // A network's own strands give just that network back.
  claim every earlier: Network {
    if earlier.level == level and earlier.strands == strands { result == earlier }
  }

  var network = Network(level)
  network.grow_all(strands)
  prove every earlier: Network {
    grown_in_turn(earlier.level, [], earlier.strands) == earlier.strands
  } by {
    grows_back(earlier, earlier.strands.size)
  }

  network
}

// Returns the reason, if the strand can't be grown.
pub fn Network.grow(edit self, strand: Strand) -> Refusal? {
  spec is_new = not old @strands.has(strand)
  spec is_possible = old (@level.is_open(strand) and @level.price(strand) <= @growth_left)
  claim (result is none) == (is_possible or not is_new)
  claim if result is some(refusal) { (refusal == :knot) == not @level.is_open(strand) }
  claim if is_new and is_possible { @strands == old @strands + [strand] } else { self == old self }
  claim @level == old @level

  if @strands.has(strand) { return none }
  if not @level.is_open(strand) { return :knot }
  if @level.price(strand) > @growth_left { return :out_of_growth }
  @growth_left -= @level.price(strand)
  @strands.push(strand)
  none
}

// Grows each strand in turn, and leaves out any that's refused.
pub fn Network.grow_all(edit self, strands: [Strand]) {
  claim @strands == grown_in_turn(@level, old @strands, strands)
  claim @level == old @level
  claim never panics
  claim terminates

  // Nothing is lost, and nothing grows that wasn't drawn.
  claim @strands.starts_with(old @strands)
  claim every strand in @strands { old @strands.has(strand) or strands.has(strand) }

  // Nothing is left out that could have been paid for.
  claim every strand in strands {
    @strands.has(strand) or not @level.is_open(strand) or @level.price(strand) > @growth_left
  }

  for at, strand in strands {
    invariant @strands == grown_in_turn(@level, old @strands, strands[..at])

    _ = @grow(strand)
  }
}

// A strand that's drawn earlier has first call on the log's growth.
pub spec fn grown_in_turn(level: Level, there: [Strand], drawn: [Strand]) -> [Strand] {
  last = drawn.last() else return there
  before = grown_in_turn(level, there, drawn[..drawn.size - 1])
  cost = before.sum(strand => level.price(strand)) + level.price(last)
  if before.has(last) or not level.is_open(last) or cost > level.growth { return before }
  before + [last]
}

// Takes a strand away, and gives back all that it cost.
pub fn Network.prune(edit self, strand: Strand) {
  claim every other: Strand {
    @strands.has(other) == (other != strand and old @strands.has(other))
  }

  claim @level == old @level

  position = @strands.find(strand) else return
  @growth_left += @level.price(strand)
  _ = @strands.remove(position)
}

pub fn Network.without(self, cut: [Strand]) -> Network {
  claim result.level == @level
  claim every strand: Strand {
    result.strands.has(strand) == (@strands.has(strand) and not cut.has(strand))
  }

  var pruned = self
  for strand in cut { pruned.prune(strand) }

  pruned
}

pub fn Network.touches(self, pore: Pore) -> Bool { @strands.any(strand => strand.touches(pore)) }

// The order in which they were grown makes no difference.
pub fn Network.has_same_strands(self, other: Network) -> Bool {
  claim result == every strand: Strand { @strands.has(strand) == other.strands.has(strand) }

  @strands.all(strand => other.strands.has(strand))
    and other.strands.all(strand => @strands.has(strand))
}

proof fn grows_back(network: Network, count: Int) {
  require 0 <= count <= network.strands.size
  claim grown_in_turn(network.level, [], network.strands[..count]) == network.strands[..count]

  if count > 0 { grows_back(network, count - 1) }
}
