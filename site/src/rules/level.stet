// A level is one log: its wood, what lives in it, and how much the fungus may grow there. It has
// no name, since a made log's can change while it's being played.
import json { Json }
import ./lattice { Pore, Strand, pore_at, pore_count }

pub const max_growth = 99

pub type Growth = Int where 0 <= it <= max_growth
pub type SlugCount = Int where 1 <= it <= 2
pub type Wood = soft | firm | heartwood | knot
pub Wood is Json

pub data Level {
  advice: Text,
  wood: [Wood; pore_count],
  food: List<Pore>,
  mushrooms: List<Pore>,
  growth: Growth,
  slugs: SlugCount,
}

// A strand pays for the harder wood of its two ends.
pub table price_between(one_end: Wood, other_end: Wood) -> Int {
  :soft          | :soft          => 1
  :soft or :firm | :soft or :firm => 2
  _              | _              => 4
}

// What README.md says that a step costs in each wood but a knot.
spec fn listed_price(wood: Wood) -> Int {
  if wood == :soft { 1 } else if wood == :firm { 2 } else { 4 }
}

pub fn Level.price(self, strand: Strand) -> Int {
  claim 1 <= result <= 4
  claim (result == 1) == (@wood[strand.low] == :soft and @wood[strand.high] == :soft)
  claim if @is_open(strand) {
    result == max(listed_price(@wood[strand.low]), listed_price(@wood[strand.high]))
  }

  price_between(@wood[strand.low], @wood[strand.high])
}

// Nothing grows through a knot.
pub fn Level.is_open(self, strand: Strand) -> Bool {
  claim result == every pore: Pore {
    if strand.touches(pore) { @wood[pore] != :knot }
  }

  @wood[strand.low] != :knot and @wood[strand.high] != :knot
}

pub fn Level.is_landmark(self, pore: Pore) -> Bool { @food.has(pore) or @mushrooms.has(pore) }

// Makes a level from a map that has a sign for each pore. `~` is soft wood, `.` is firm, `#` is
// heartwood and `O` is a knot. `M` is a mushroom and `F` is food, or `m` and `f` in soft wood.
pub fn Level.new(
  map: Str,
  advice: Str = "",
  growth: Growth = max_growth,
  slugs: SlugCount = 1,
) -> Level {
  var wood = [Wood.firm; pore_count], food = List<Pore>(), mushrooms = List<Pore>()
  for row, line in map.lines() {
    for column, sign in line.words().list() {
      pore = pore_at(column, row) else panic("the map is larger than a log")
      wood[pore] = wood_for(sign) else panic("the map has an unknown sign")
      if sign is "F" | "f" { food.push(pore) }
      if sign is "M" | "m" { mushrooms.push(pore) }
    }
  }

  Level { advice, wood, food, mushrooms, growth, slugs }
}

table wood_for(sign: Str) -> Wood? {
  "~" or "m" or "f" => :soft
  "." or "M" or "F" => :firm
  "#"               => :heartwood
  "O"               => :knot
  else              => none
}
