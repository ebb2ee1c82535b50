// After the handmade logs come wild ones, without end. Each is made from its number, so it's the
// same for everyone.
import random { Rng }
import ../rules/lattice { Pore, columns, neighbors, pore_at, pore_count, rows, steps_between }
import ../rules/level { Level, SlugCount, Wood, max_growth }
import ../rules/network { Network }
import ./elder { elder_network }

// The elder searches while the player waits, so it's easier to beat here.
const search_rounds = 150
const spare_growth = 10

// The log is given a little more growth than the elder turned out to need.
pub fn wild_network(number: Int) -> Network {
  found = elder_network(wild_level(number), search_rounds)
  growth = min(found.level.growth - found.growth_left + spare_growth, max_growth)
  Network.regrown(Level { ..found.level, growth }, found.strands)
}

pub fn wild_level(number: Int) -> Level {
  var rng = random.new(number)
  slugs: SlugCount = if number % 2 == 1 { 1 } else { 2 }
  patches = slugs + rng.below(2)
  landmarks = scattered(patches + rng.between(5, 9 - slugs), edit rng)
  Level {
    advice: "Nobody planned this log, and the elder fungus was in a hurry.",
    wood: wild_wood(landmarks, edit rng),
    food: landmarks[..patches],
    mushrooms: landmarks[patches..],
    growth: max_growth,
    slugs,
  }
}

// Picks up to `count` pores that are away from the log's edge, and from each other.
fn scattered(count: Int, edit rng: Rng) -> List<Pore> {
  var pores = List<Pore>()
  for _ in 0..200 {
    pore = inner_pore(edit rng)
    if pores.size < count and pores.all(other => steps_between(pore, other) >= 3) {
      pores.push(pore)
    }
  }

  pores
}

fn inner_pore(edit rng: Rng) -> Pore {
  pore_at(rng.between(1, columns - 2), rng.between(1, rows - 2)) else panic("that's inside the log")
}

fn wild_wood(landmarks: [Pore], edit rng: Rng) -> [Wood; pore_count] {
  var wood = [Wood.firm; pore_count]
  for _ in 0..3 {
    heart = inner_pore(edit rng)
    for pore in neighbors(heart) + [heart] {
      if not landmarks.has(pore) and rng.chance(0.85) { wood[pore] = :heartwood }
    }
  }

  for _ in 0..5 { rot_along_grain(edit wood, edit rng) }
  for knot in scattered(5, edit rng) {
    if landmarks.all(pore => steps_between(pore, knot) > 1) { wood[knot] = :knot }
  }

  wood
}

fn rot_along_grain(edit wood: [Wood; pore_count], edit rng: Rng) {
  var column = rng.below(columns - 4), row = rng.below(rows)
  for _ in 0..rng.between(7, 12) {
    pore = pore_at(column, row) else return
    wood[pore] = :soft
    if rng.chance(0.6) { column += 1 } else { row += rng.between(-1, 1) }
  }
}
