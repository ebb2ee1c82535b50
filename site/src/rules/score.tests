import ./level { Level }
import ./samples { drawn }

test "the score is taken after the bite, which gives no growth back" {
  network = drawn(Level("M F M M", growth: 20), [[0, 1, 2, 3]])
  expect attack(network).score.points() == 114
}

expect attack(Network(Level("F M"))).score.points() == 0

test "stars are earned against a target" {
  target = Score { lights: 3, saved: 10 }
  expect Score { lights: 0, saved: 50 }.stars(target) == 0
  expect Score { lights: 2, saved: 99 }.stars(target) == 1
  expect Score { lights: 3, saved: 9 }.stars(target) == 2
  expect target.stars(target) == 3
  expect Score { lights: 4, saved: 0 }.stars(target) == 3
}
