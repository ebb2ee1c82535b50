// A log as its maker has it. It may still be missing something, but it never has too much.
import json { Json }
import ./lattice { Pore, pore_count }
import ./level { Level, SlugCount, Wood, max_growth }

pub const max_food = 4
pub const max_mushrooms = 12
pub const max_name_length = 30

const advice = "The elder here is whoever made this log. Can you match their score?"

// A field for one line of text can't hold a line break.
pub type Name = Text
  where it.char_count() <= max_name_length and not it.has('\n') and not it.has('\r')

// Only a draft can go without a name.
pub type FinishedName = Name where not it.is_blank()

pub type Allowance = Int where 1 <= it <= max_growth

pub type Life = nothing | food | mushroom
pub Life is Json

pub data Spot { wood: Wood = :firm, life: Life = :nothing } where wood != :knot or life == :nothing
pub Spot is Json

pub type Spots = [Spot; pore_count]

pub data Design { name: Name, spots: Spots, growth: Allowance, slugs: SlugCount }
  where is_within_limits(spots)

pub Design is Json

pub type Brush = soft | firm | heartwood | knot | food | mushroom | remove
pub type Excess = food | mushrooms
pub type Lack = food | mushroom | name

// What a maker can do to a design, apart from naming it. Like a change to a network, it's right for
// whichever design is there when it's made.
pub type Edit =
  | stroke(Brush, List<Pore>)
  | growth(Allowance)
  | slugs(SlugCount)
  | start_from(Design)

pub const blank = Design { name: "My log", spots: [Spot {}; pore_count], growth: 30, slugs: 1 }

pub fn count_of(life: Life, spots: [Spot]) -> Int { spots.count(spot => spot.life == life) }

pub fn is_within_limits(spots: [Spot]) -> Bool {
  count_of(:food, spots) <= max_food and count_of(:mushroom, spots) <= max_mushrooms
}

// This is none for a level that a maker couldn't have drawn.
pub fn Design.of_level(level: Level) -> Design? {
  var spots = [Spot {}; pore_count]
  for pore in 0..pore_count {
    spots[pore] = Spot { wood: level.wood[pore] }
    if level.food.has(pore) { spots[pore] = spots[pore].painted(:food) }
    if level.mushrooms.has(pore) { spots[pore] = spots[pore].painted(:mushroom) }
  }

  if not is_within_limits(spots) { return none }
  Design { ..blank, spots, growth: try Allowance.of(level.growth), slugs: level.slugs }
}

pub fn Design.level(self) -> Level {
  claim result.growth == @growth and result.slugs == @slugs
  claim result.advice == advice
  claim result.food == pores_with(:food, @spots, pore_count)
  claim result.mushrooms == pores_with(:mushroom, @spots, pore_count)
  claim result.food.size == count_of(:food, @spots)
  claim result.mushrooms.size == count_of(:mushroom, @spots)
  claim every pore: Pore {
    result.wood[pore] == @spots[pore].wood
      and result.food.has(pore) == (@spots[pore].life == :food)
      and result.mushrooms.has(pore) == (@spots[pore].life == :mushroom)
  }

  var wood = [Wood.firm; pore_count], food = List<Pore>(), mushrooms = List<Pore>()
  for pore in 0..pore_count {
    invariant food == pores_with(:food, @spots, pore)
    invariant mushrooms == pores_with(:mushroom, @spots, pore)
    invariant food.size == count_of(:food, @spots[..pore])
    invariant mushrooms.size == count_of(:mushroom, @spots[..pore])

    wood[pore] = @spots[pore].wood
    if @spots[pore].life == :food { food.push(pore) }
    if @spots[pore].life == :mushroom { mushrooms.push(pore) }
  }

  Level { advice, wood, food, mushrooms, growth: @growth, slugs: @slugs }
}

spec fn pores_with(life: Life, spots: Spots, end: Int) -> [Int] {
  range_list(0, end).filter(pore => spots[pore].life == life)
}

pub proof fn a_name_is_only_a_label(design: Design, name: Name) {
  claim Design { ..design, name }.level() == design.level()
}

// A design can be tried or finished once this is empty.
pub fn Design.lacks(self) -> List<Lack> {
  claim result.has(:food) == every spot in @spots { spot.life != :food }
  claim result.has(:mushroom) == every spot in @spots { spot.life != :mushroom }
  claim result.has(:name) == @name.is_blank()

  var lacks = List<Lack>()
  if count_of(:food, @spots) == 0 { lacks.push(:food) }
  if count_of(:mushroom, @spots) == 0 { lacks.push(:mushroom) }
  if @name.is_blank() { lacks.push(:name) }
  lacks
}

// The name makes no difference to a try.
pub fn Design.plays_like(self, other: Design) -> Bool {
  claim result == (Design { ..self, name: other.name } == other)

  @spots == other.spots and @growth == other.growth and @slugs == other.slugs
}

// Returns what there would have been too much of, if some of the edit was refused.
pub fn Design.apply(edit self, change: Edit) -> Excess? {
  claim @name == old @name
  claim match change {
    :stroke(_, pores) => @growth == old @growth
      and @slugs == old @slugs
      and every pore: Pore { pores.has(pore) or @spots[pore] == (old @spots)[pore] }
    :growth(growth) => self == Design { ..old self, growth }
    :slugs(slugs) => self == Design { ..old self, slugs }
    :start_from(other) => @plays_like(other)
  }

  // Unless it says that some was refused, a stroke paints every one of its pores.
  claim if change is :stroke(brush, pores) and result is none {
    every pore in pores { @spots[pore] == (old @spots)[pore].painted(brush) }
  }

  var excess: Excess? = none
  match change {
    :stroke(brush, pores) => for pore in pores {
      if @paint(pore, brush) is some(refused) { excess = refused }
    }
    :growth(growth) => @growth = growth
    :slugs(slugs) => @slugs = slugs
    :start_from(other) => self = Design { ..other, name: @name }
  }

  excess
}

fn Design.paint(edit self, pore: Pore, brush: Brush) -> Excess? {
  spec before = (old @spots)[pore]
  claim (result == :food)
    == (brush == :food and before.life != :food and count_of(:food, old @spots) == 4)
  claim (result == :mushrooms)
    == (brush == :mushroom and before.life != :mushroom and count_of(:mushroom, old @spots) == 12)
  claim if result is none { @spots[pore] == before.painted(brush) } else { self == old self }

  var spots = @spots
  spots[pore] = spots[pore].painted(brush)
  if count_of(:food, spots) > max_food { return :food }
  if count_of(:mushroom, spots) > max_mushrooms { return :mushrooms }
  @spots = spots
  none
}

fn Spot.painted(self, brush: Brush) -> Spot {
  // The latest of a knot, food and a mushroom wins, and painting wood takes no life away.
  claim if brush == :food { result.life == :food }
  claim if brush == :mushroom { result.life == :mushroom }
  claim if brush is :knot | :remove { result.life == :nothing }
  claim if brush is :soft | :firm | :heartwood { result.life == @life }
  claim (result.wood == :knot) == (brush == :knot)
  claim if brush is :soft | :firm | :heartwood { result.wood.name == brush.name }

  // A knot leaves firm wood, and other wood stays.
  claim if brush is :food | :mushroom | :remove {
    result.wood == if @wood == :knot { Wood.firm } else { @wood }
  }

  under = if @wood == :knot { Wood.firm } else { @wood }
  match brush {
    :soft => Spot { wood: :soft, life: @life }
    :firm => Spot { wood: :firm, life: @life }
    :heartwood => Spot { wood: :heartwood, life: @life }
    :knot => Spot { wood: :knot }
    :food => Spot { wood: under, life: :food }
    :mushroom => Spot { wood: under, life: :mushroom }
    :remove => Spot { wood: under }
  }
}
