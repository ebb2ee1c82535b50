import ./rules/lattice { steps_between }

test "a stroke paints from end to end without a gap" (from: Pore, to: Pore, layout: Layout) {
  pores = brushed(layout, layout.spot(from), layout.spot(to))
  expect pores.first() == from and pores.last() == to
  for i in 1..pores.size { expect steps_between(pores[i - 1], pores[i]) == 1 }
}

test "a stroke along a row keeps to it, and one on the bark paints nothing" {
  expect brushed(:lying, Layout.lying.spot(63), Layout.lying.spot(66)) == [63, 64, 65, 66]
  expect brushed(:lying, Point(0.0, 0.8), Point(18.0, 0.8)).is_empty()
}
