import ../rules/score { Score, attack }

fn elder_score(level: Level) -> Score { attack(elder_network(level, 10)).score }

test "against one slug, the elder closes the smallest loop" {
  expect elder_score(Level("F M", growth: 10)) == Score { lights: 1, saved: 4 }
}

test "against two slugs, it grows three separate routes" {
  expect elder_score(Level(".\n . F M", growth: 11, slugs: 2)) == Score { lights: 1, saved: 1 }
}

test "it runs from one food to another when that's cheaper than a loop" {
  expect elder_score(Level("F . M . F", growth: 10)) == Score { lights: 1, saved: 2 }
}

test "it gives up a mushroom that's walled in, or that it can't afford" {
  expect elder_score(Level("M O F M\n O", growth: 10)) == Score { lights: 1, saved: 4 }
  expect elder_score(Level("F M . . . . . M", growth: 10)) == Score { lights: 1, saved: 4 }
}
