// What a player can do to a network. A change names only its own strands, and holds no copy of the
// rest, so it's right for whichever network is there when it's made.
import ./lattice { Pore, Strand, strands_along }
import ./network { Network, grown_in_turn }
import ./thread { Thread }

pub type Change = grow(Thread) | prune(List<Strand>) | prune_around(Pore) | clear

pub fn Change.made_to(self, network: Network) -> Network {
  claim result.level == network.level
  claim match self {
    :grow(thread) =>
      result.strands == grown_in_turn(network.level, network.strands, strands_along(thread.pores))
    :prune(cut) => every strand: Strand {
      result.strands.has(strand) == (network.strands.has(strand) and not cut.has(strand))
    }
    :prune_around(pore) => every strand: Strand {
      result.strands.has(strand)
        == (network.strands.has(strand) and strand.low != pore and strand.high != pore)
    }
    :clear => result.strands.is_empty()
  }

  match self {
    :grow(thread) => thread.added_to(network)
    :prune(cut) => network.without(cut)
    :prune_around(pore) => network.without(network.strands.filter(strand => strand.touches(pore)))
    :clear => Network(network.level)
  }
}
