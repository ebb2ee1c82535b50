test "a map places the wood, the food and the mushrooms" {
  level = Level("F ~ m\n # O M f")
  expect level.food == [0, 18] and level.mushrooms == [2, 17]
  expect level.wood[..4] == [:firm, :soft, :soft, :firm]
  expect level.wood[15..19] == [:heartwood, :knot, :firm, :soft]
}

test "a strand pays for its harder end" {
  level = Level("~ ~ . . # # ~")
  prices = List.filled_by(6, low => level.price(Strand { low, high: low + 1 }))
  expect prices == [1, 2, 2, 4, 4, 4]
}
