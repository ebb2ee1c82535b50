import ../puzzles/puzzle { Puzzle, handmade }
import ../puzzles/wild { wild_level }
import ./samples { tiny }

test "a blank draft is all firm, and is missing food and a mushroom" {
  level = blank.level()
  expect (Puzzle.draft(blank).title_given(none), level.growth, level.slugs) == ("My log", 30, 1)
  expect level.wood.all(wood => wood == :firm) and blank.lacks() == [:food, :mushroom]
  expect tiny().lacks() == [] and Design { ..tiny(), name: each("", "  ") }.lacks() == [:name]
}

test "wood goes under food and mushrooms, and the latest of those and a knot wins" {
  var design = tiny()
  expect design.apply(:stroke(:soft, [63, 64, 65, 66])) is none
  expect design.level().wood.count(wood => wood == :soft) == 4
  expect (design.level().food, design.level().mushrooms) == ([64], [65])
  expect design.apply(:stroke(:knot, [65])) is none and design.lacks() == [:mushroom]
  expect design.apply(:stroke(:food, [65])) is none
  expect design.spots[65] == Spot { wood: :firm, life: :food }
  expect design.apply(:stroke(:mushroom, [64])) is none
  expect design.spots[64] == Spot { wood: :soft, life: :mushroom }
  expect design.apply(:stroke(:remove, [64])) is none and design.spots[64] == Spot { wood: :soft }
}

test "a fifth food and a thirteenth mushroom are refused, and take nothing away" {
  var design = blank
  expect design.apply(:stroke(:food, [0, 1, 2, 3, 4])) == :food
  expect design.apply(:stroke(:mushroom, List.filled_by(13, i => Pore(15 + i)))) == :mushrooms
  expect design.level().food == [0, 1, 2, 3] and design.level().mushrooms.size == 12
  full = copy design
  expect design.apply(:stroke(:food, [15])) == :food and design.apply(:stroke(:food, [0])) is none
  expect design.apply(:stroke(:mushroom, [0])) == :mushrooms and design == full
}

test "a name is counted in characters, and not in bytes" {
  expect Name.of("🍄".repeat(30)) is not none and Name.of("a".repeat(31)) is none
}

fn expect_copied(level: Level) {
  copied = (Design.of_level(level) else panic("it can't be started from")).level()
  expect (copied.wood, copied.growth, copied.slugs) == (level.wood, level.growth, level.slugs)
  expect (copied.food, copied.mushrooms) == (level.food.sorted(), level.mushrooms.sorted())
}

test "a draft can start from any handmade log" {
  for level in handmade { expect_copied(level) }
}

test "a draft can start from any wild log" (number: u32) { expect_copied(wild_level(number)) }
