test "a score is compared with the elder's" {
  elder = Score { lights: 3, saved: 10 }
  expect compare(Score { lights: 2, saved: 40 }, elder) == "The elder fungus kept 3 lights here."
  expect compare(Score { lights: 3, saved: 6 }, elder)
    == "The elder fungus did it with 4 less growth."
  expect compare(Score { lights: 4, saved: 1 }, elder) == "You've beaten the elder fungus by 91!"
}
