import ./player { shaky_points }
import ./puzzles/one_slug
import ./rules/samples { ramble }

type EventCount = Int where 1 <= it <= 40

// Drags over the first log, with this many events from each point to the next.
fn dragged(layout: Layout, points: [Point], events: EventCount) -> List<Pore> {
  network = Network(one_slug.levels[0])
  var drag = Drag(pointed_pore(layout, points[0], network.level)), last_point = points[0]
  for i in 1..points.size {
    for event in 1..=events {
      point = points[i - 1].toward(points[i], F64(event) / F64(events))
      _ = drag.follow(layout, last_point, point, network)
      last_point = point
    }
  }

  drag.thread.pores
}

test "a shaky hand draws just the pores that it traces, at any speed" (
  layout: Layout,
  seed: u32,
  events: EventCount,
) {
  pores = ramble(seed)
  expect dragged(layout, shaky_points(layout, pores, seed), events) == pores
}

test "a thread that a mushroom snagged winds in along the same line" (layout: Layout) {
  (from, to) = (layout.spot(114), layout.spot(12))
  expect dragged(layout, [from, to], 40) == [114, 100, 85, 70, 71, 56, 41, 26, 12]
  expect dragged(layout, [from, to, from], 40) == [114]
}
