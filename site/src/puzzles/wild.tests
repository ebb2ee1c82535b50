import ../rules/score { attack }

test "a wild log has food and mushrooms, apart and clear of knots" (number: u32) {
  level = wild_level(number)
  expect level.food.size >= 1 and level.mushrooms.size >= 3
  expect not level.food.any(patch => level.mushrooms.has(patch))
  expect (level.food + level.mushrooms).all(pore => level.wood[pore] is :soft | :firm)
}

test "the elder keeps lights in the first wild logs, so there's a score to match" {
  score = attack(wild_network(each(13..21))).score
  expect score.lights >= 4 and score.saved <= spare_growth
}
