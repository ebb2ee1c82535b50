import ../rules/score { attack }

test "a wild log has food and mushrooms, apart and clear of knots" (number: u32) {
  level = wild_level(number)
  expect level.food.size >= 1 and level.mushrooms.size >= 3
  expect not level.food.any(patch => level.mushrooms.has(patch))
  expect (level.food + level.mushrooms).all(pore => level.wood[pore] is :soft | :firm)
}

test "the elder keeps lights in the first wild logs, so there's a score to match" {
  score = attack(wild_network(each(13..21))).score
  expect score.lights >= 4 and score.saved <= spare_growth
}

// A number that changes if anything does that a saved network or its stars depend on.
fn fingerprint(number: Int) -> Int {
  elder = wild_network(number)
  level = elder.level
  facts = level.wood.map(wood => Int(wood))
    + (level.food + level.mushrooms).map(pore => Int(pore))
    + [level.food.size, level.growth, level.slugs, attack(elder).score.points()]
  var print = 0
  for fact in facts { print = (31 * print + fact) % 1_000_003 }
  print
}

// A save holds only a wild log's number and strands. If the log came out differently, the strands
// that no longer fitted would be dropped without a word.
test "the wild logs are still the ones that players' networks were saved in" {
  expect [13, 14, 15, 16, 1000].map(fingerprint) == [793412, 702977, 729469, 900870, 369481]
}
