import ./lattice { joining }

test "a strand that's drawn again, either way, is neither added nor paid for" {
  var network = Network(Level("F . M", growth: 10))
  network.grow_all([joining(0, 1), joining(1, 0), joining(0, 1)])
  expect network.strands == [joining(0, 1)] and network.growth_left == 8
}

test "growth can be spent to the last unit, and no further" {
  var network = Network(Level(". ~ ~ ~", growth: 3))
  expect network.grow(joining(0, 1)) is none
  expect network.grow(joining(1, 2)) is none
  expect network.grow(joining(2, 3)) == :out_of_growth
  expect network.grow(joining(1, 0)) is none
  expect network.growth_left == 0
}

test "strands grow in the order drawn, and one that's refused doesn't hold up the rest" {
  var network = Network(Level(". . . O ~ ~", growth: 3))
  network.grow_all([joining(1, 2), joining(0, 1), joining(2, 3), joining(4, 5)])
  expect network.strands == [joining(1, 2), joining(4, 5)]
}

test "nothing grows into a knot, or out of one" {
  var network = Network(Level(". O ."))
  expect network.grow(joining(0, 1)) == :knot
  expect network.grow(joining(1, 2)) == :knot
}

test "pruning gives the growth back, once" {
  var network = Network(Level(". . #", growth: 10))
  network.grow_all([joining(0, 1), joining(1, 2)])
  network.prune(joining(1, 2))
  network.prune(joining(1, 2))
  expect network.strands == [joining(0, 1)] and network.growth_left == 8
}
