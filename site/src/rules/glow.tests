import ./lattice { joining }
import ./level { Level }
import ./samples { drawn, finds_food, tangle }

test "a thread that stops short lights nothing" {
  expect lights(drawn(Level("F . . M"), [[0, 1], [2, 3]]), []) == 0
}

test "food passes through a mushroom, as far as the bite" {
  network = drawn(Level("F M . M"), [[3, 2, 1, 0]])
  expect lights(network, []) == 2
  expect lights(network, [joining(1, 2)]) == 1
}

test "threads that cross make a junction" {
  network = drawn(Level(". F .\n . . M"), [[1, 16, 32], [15, 16, 17]])
  expect lights(network, []) == 1
}

test "a mushroom glows when a search from it finds food" (seed: u32) {
  network = tangle(seed)
  bites = network.strands[..min(2, network.strands.size)]
  fed = fed_pores(network, bites)
  for mushroom in network.level.mushrooms {
    expect fed[mushroom] == finds_food(network, bites, mushroom)
  }
}
