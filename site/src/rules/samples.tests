// Networks for the tests of the rules to share.
import random
import ./design { Design, blank }
import ./lattice { Pore, Strand, neighbors, joining, pore_count, strands_along }
import ./level { Level, SlugCount }
import ./network { Network }

// In Tiny the diamond scores 122, and the triangle 124.
pub const diamond: List<Pore> = [64, 49, 50, 65, 64]
pub const triangle: List<Pore> = [64, 49, 65, 64]

pub fn tiny() -> Design {
  var design = Design { ..blank, name: "Tiny" }
  _ = design.apply(:stroke(:food, [64]))
  _ = design.apply(:stroke(:mushroom, [65]))
  design
}

// All soft, with as much of everything as a log may have.
pub fn crowded() -> Design {
  var design = Design { ..blank, name: `<b>Zoë's</b> & 100% "rot" #1?`, growth: 99, slugs: 2 }
  _ = design.apply(:stroke(:soft, List.filled_by(pore_count, pore => Pore(pore))))
  _ = design.apply(:stroke(:food, [0, 14, 120, 134]))
  _ = design.apply(:stroke(:mushroom, List.filled_by(12, i => Pore(i + 1))))
  design
}

// Every strand among pores 0 to 44 but the last, which scores 1200 in the crowded log.
pub fn mesh() -> List<Strand> {
  var strands = List<Strand>()
  for low in 0..43 {
    for high in neighbors(low).filter(high => low < high <= 44) { strands.push(joining(low, high)) }
  }

  strands
}

pub fn drawn(level: Level, threads: List<List<Pore>>) -> Network {
  var network = Network(level)
  for thread in threads { network.grow_all(strands_along(thread)) }

  network
}

// Random strands in one corner of a log, close enough together to make loops, spurs and islands.
pub fn tangle(seed: u32, slugs: SlugCount = 1) -> Network {
  var rng = random.new(seed)
  var network = Network(Level("M . . M\n . F M .\nM . . .\n . M . F", slugs: slugs))
  for _ in 0..rng.below(45) {
    from = Pore(rng.below(4) * 15 + rng.below(4))
    to = rng.choice(neighbors(from)) else continue
    network.grow_all([joining(from, to)])
  }

  network
}

// Ten random steps, which may turn sharply or cross themselves but never go straight back.
pub fn ramble(seed: u32) -> List<Pore> {
  var rng = random.stream(seed, 1)
  var pores: List<Pore> = [Pore(rng.below(pore_count))]
  for i in 0..10 {
    onward = neighbors(pores[i]).filter(pore => i == 0 or pore != pores[i - 1])
    pores.push(onward[rng.below(onward.size)])
  }

  pores
}

// A slow model of glowing, which searches from the mushroom where the rules spread from the food.
pub fn finds_food(network: Network, bites: [Strand], mushroom: Pore) -> Bool {
  var seen = Set.of([mushroom]), waiting: List<Pore> = [mushroom]
  while waiting.pop() is some(pore) {
    if network.level.food.has(pore) { return true }
    for next in neighbors(pore) {
      way = joining(pore, next)
      if seen.has(next) or bites.has(way) or not network.strands.has(way) { continue }
      seen.add(next)
      waiting.push(next)
    }
  }

  false
}
