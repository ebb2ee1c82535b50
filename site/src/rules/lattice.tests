expect neighbors(0) == [1, 15]
expect neighbors(16) == [1, 2, 15, 17, 31, 32]
expect neighbors(31) == [15, 16, 30, 32, 45, 46]

test "a strand doesn't wrap from the end of one row to the start of the next" {
  expect strand_between(14, 15) is none
  expect strand_between(14, 29) == Strand { low: 14, high: 29 }
}

test "some neighbor is always one step nearer, and none is two" (from: Pore, to: Pore) {
  if from == to { return }
  nearest = neighbors(from).map(pore => steps_between(pore, to)).min()
  expect nearest == steps_between(from, to) - 1
}
