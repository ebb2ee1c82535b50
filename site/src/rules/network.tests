import ./samples { strand }

test "a strand that's drawn again, either way, is neither added nor paid for" {
  var network = Network(Level("F . M", growth: 10))
  network.grow_all([strand(0, 1), strand(1, 0), strand(0, 1)])
  expect network.strands == [strand(0, 1)] and network.growth_left == 8
}

test "growth can be spent to the last unit, and no further" {
  var network = Network(Level(". ~ ~ ~", growth: 3))
  expect network.grow(strand(0, 1)) is none
  expect network.grow(strand(1, 2)) is none
  expect network.grow(strand(2, 3)) == :out_of_growth
  expect network.grow(strand(1, 0)) is none
  expect network.growth_left == 0
}

test "nothing grows into a knot, or out of one" {
  var network = Network(Level(". O ."))
  expect network.grow(strand(0, 1)) == :knot
  expect network.grow(strand(1, 2)) == :knot
}

test "pruning gives the growth back, once" {
  var network = Network(Level(". . #", growth: 10))
  network.grow_all([strand(0, 1), strand(1, 2)])
  network.prune(strand(1, 2))
  network.prune(strand(1, 2))
  expect network.strands == [strand(0, 1)] and network.growth_left == 8
}
