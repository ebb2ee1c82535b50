import ./lattice { joining }
import ./level { Level, SlugCount }
import ./samples { drawn, finds_food, tangle }

expect choose_bites(Network(Level("F M"))) == []
expect choose_bites(drawn(Level("F M", slugs: 2), [[0, 1]])) == [joining(0, 1)]

test "the slug bites the branch with more mushrooms on it" {
  network = drawn(Level("M F M M"), [[0, 1, 2, 3]])
  expect choose_bites(network) == [joining(1, 2)]
}

test "going over a thread again doesn't protect it" {
  network = drawn(Level("F . M"), [[0, 1, 2], [2, 1, 0]])
  expect lights(network, choose_bites(network)) == 0
}

// The spur has one mushroom, and the loop has two. No single bite harms the loop.
test "one slug takes the spur, but two join forces against the loop" {
  map = "M F M\n . M"
  threads: List<List<Pore>> = [[0, 1], [1, 2, 16, 1]]
  expect choose_bites(drawn(Level(map), threads)) == [joining(0, 1)]
  expect choose_bites(drawn(Level(map, slugs: 2), threads)) == [joining(1, 2), joining(1, 16)]
}

test "a slow search finds no worse bites" (seed: u32, slugs: SlugCount) {
  network = tangle(seed, slugs)
  mushrooms = network.level.mushrooms
  bites = choose_bites(network)
  left = mushrooms.count(mushroom => finds_food(network, bites, mushroom))
  for at, first in network.strands {
    for second in network.strands[at..if slugs == 1 { at + 1 } else { network.strands.size }] {
      expect left <= mushrooms.count(mushroom => finds_food(network, [first, second], mushroom))
    }
  }
}
