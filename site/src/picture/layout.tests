import ../rules/lattice { steps_between }

test "pores look like neighbors exactly when a strand can join them" (layout: Layout, pore: Pore) {
  for other in 0..pore_count {
    looks_near = layout.spot(pore).distance_to(layout.spot(other)) < 1.3
    expect looks_near == (steps_between(pore, other) <= 1)
  }
}

test "pointing near a pore finds it" (layout: Layout, pore: Pore) {
  expect layout.nearest_pore(layout.spot(pore) + Point(0.2, -0.2)) == pore
}
