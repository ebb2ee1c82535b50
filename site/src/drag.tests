import math { tau }
import random
import ./picture/layout { heading }
import ./player { shaky_points }
import ./puzzles/puzzle { handmade }
import ./rules/lattice { joining, pore_count, strands_along }
import ./rules/level { Growth }
import ./rules/samples { drawn, ramble }

type EventCount = Int where 1 <= it <= 40

const first_light = Network(handmade[0])

// Where the pointer is reported, with this many events from each point to the next.
fn reported(points: [Point], events: EventCount) -> List<Point> {
  var way: List<Point> = [points[0]]
  for i in 1..points.size {
    for event in 1..=events {
      way.push(points[i - 1].toward(points[i], F64(event) / F64(events)))
    }
  }

  way
}

// Returns the thread's pores, and what has stopped it.
fn followed(layout: Layout, way: [Point], network: Network) -> (List<Pore>, Refusal?) {
  var drag = Drag(layout, pointed_pore(layout, way[0], network.level), way[0])
  var refusal: Refusal? = none
  for i in 1..way.size { refusal = drag.follow(layout, way[i - 1], way[i], network) }
  (drag.thread.pores, refusal)
}

fn dragged(layout: Layout, points: [Point], events: EventCount) -> List<Pore> {
  followed(layout, reported(points, events), first_light).0
}

// A triangle's pores, and a way round them that pulls one corner and the opposite side together.
fn flat_triangle(layout: Layout, seed: u32) -> (List<Pore>, List<Point>) {
  var rng = random.new(seed)
  first = Pore(rng.below(pore_count))
  second = rng.choice(neighbors(first)) else panic("every pore has neighbors")
  third = rng.choice(neighbors(first).filter(pore => steps_between(pore, second) == 1))
    else panic("every strand is the side of a triangle")
  (pores, apex) = ([first, second, third], rng.below(3))
  spots = pores.map(pore => layout.spot(pore))
  opposite = spots[(apex + 1) % 3].toward(spots[(apex + 2) % 3], 0.5)
  pull = (opposite - spots[apex]) * (0.32 / opposite.distance_to(spots[apex]))
  points = [0, 1, 2, 0].map(i => if i == apex { spots[i] + pull } else { spots[i] - pull })
  (pores.list() + [first], points)
}

test "a shaky hand draws just the pores that it traces, at any speed" (
  layout: Layout,
  seed: u32,
  events: EventCount,
) {
  pores = ramble(seed)
  expect dragged(layout, shaky_points(layout, pores, seed), events) == pores
}

test "a thread that a mushroom snagged winds in along the same line" (layout: Layout) {
  (from, to) = (layout.spot(114), layout.spot(12))
  expect dragged(layout, [from, to], 40) == [114, 100, 85, 70, 71, 56, 41, 26, 12]
  expect dragged(layout, [from, to, from], 40) == [114]
}

test "a line between two pores winds in from the acorn, whichever of them it brushes" {
  layout = each(Layout.all)
  (from, to) = (layout.spot(94), layout.spot(64))
  expect dragged(layout, [from, to, from], EventCount(each(1..41))) == [94]
}

test "every short line that ends on or beside food or a mushroom winds in" {
  layout = Layout.lying
  landmark = each(first_light.level.food + first_light.level.mushrooms)
  events: EventCount = each(7, 16, 25)
  for end in neighbors(landmark) + [landmark] {
    for start in 0..pore_count {
      if steps_between(start, end) > 3 { continue }
      (from, to) = (layout.spot(start), layout.spot(end))
      expect dragged(layout, [from, to], events).last() == end
      expect dragged(layout, [from, to, from], events) == [start]
    }
  }
}

test "any line winds in and leaves no sentence, over any wood and threads, at any two speeds" (
  layout: Layout,
  seed: u32,
  start: Pore,
  end: Pore,
  out: EventCount,
  back: EventCount,
) {
  network = drawn(handmade[Int(seed) % handmade.size], [ramble(seed)])
  (from, to) = (layout.spot(start) + heading(F64(seed)) * 0.2, layout.spot(end))
  way = reported([from, to], out) + reported([to, from], back)
  expect followed(layout, way, network) == ([start], none)
}

test "any line winds in at the spot where it was pressed, however far that is from a pore" (
  layout: Layout,
  seed: u32,
  out: EventCount,
  back: EventCount,
) {
  network = drawn(handmade[Int(seed) % handmade.size], [ramble(seed)])
  var rng = random.new(seed)
  ends = List.filled_by(
    2,
    _ => layout.spot(Pore(rng.below(pore_count)))
      + heading(tau * rng.float()) * (0.6 * rng.float()),
  )
  way = reported(ends, out) + reported(ends.reversed(), back)
  expect followed(layout, way, network) == ([pointed_pore(layout, ends[0], network.level)], none)
}

test "a line that starts amid three pores, and passes over the other two, winds in" {
  layout = Layout.lying
  (from, to) = (layout.spot(116) + Point(0.298, 0.499), layout.spot(122))
  way = reported([from, to], 5) + reported([to, from], 22)
  expect followed(layout, way, Network(handmade[11])).0 == [116]
}

test "a line that a knot stopped winds in, though it brushes a pore beside the knot on its way back" {
  layout = Layout.lying
  (from, to) = (layout.spot(21) + Point(0.262, 0.334), layout.spot(13) + Point(-0.04, -0.053))
  way = reported([from, to], 15) + reported([to, from], 21)
  expect followed(layout, way, Network(handmade[3])) == ([21], none)
}

test "a slow, trembling hand winds in a line from food or a mushroom" (start: Pore, seed: u32) {
  (layout, level) = (Layout.lying, first_light.level)
  (from, to) = (layout.spot(start), layout.spot((level.food + level.mushrooms)[seed % 4]))
  var rng = random.new(seed), way = reported([from, to, from], 40)
  for edit point in way { point = point + heading(tau * rng.float()) * 0.05 }
  expect followed(layout, way, first_light).0 == [start]
}

test "coming back quickly over a knot drops its sentence" {
  layout = Layout.lying
  (from, to) = (layout.spot(34) + heading(10.0) * 0.2, layout.spot(15))
  (out, network) = (reported([from, to], 1), Network(handmade[10]))
  expect followed(layout, out, network) == ([34], :knot)
  expect followed(layout, out + reported([to, from], 2), network) == ([34], none)
}

test "coming back over a knot drops its sentence, though the press was off to one side of it" {
  layout = Layout.lying
  (from, to) = (layout.spot(90) + Point(0.018, -0.429), layout.spot(115) + Point(-0.206, 0.194))
  (out, network) = (reported([from, to], 1), Network(handmade[8]))
  expect followed(layout, out, network) == ([90], :knot)
  expect followed(layout, out + reported([to, from], 34), network) == ([90], none)
}

test "coming back over a knot drops its sentence, though the thread had gone round it" {
  layout = Layout.upright
  (from, to) = (layout.spot(23) + heading(3.0) * 0.2, layout.spot(2))
  (out, network) = (reported([from, to], 15), Network(handmade[3]))
  expect followed(layout, out, network) == ([23, 8], :knot)
  expect followed(layout, out + reported([to, from], 10), network) == ([23], none)
}

test "a thread winds in round any bend that's no sharper than a right angle" (
  start: Pore,
  bend: Pore,
  end: Pore,
  events: EventCount,
) {
  layout = Layout.lying
  (from, corner, to) = (layout.spot(start), layout.spot(bend), layout.spot(end))
  if from.distance_to(to) < corner.distance_to(from).hypot(corner.distance_to(to)) { return }
  expect dragged(layout, [from, corner, to, corner, from], events) == [start]
}

test "a thread that ran out of growth winds in, after the pointer has run on round a bend" {
  spots = [14, 75, 121, 75, 14].map(pore => Layout.lying.spot(pore))
  expect dragged(:lying, spots, 2) == [14]
}

test "going part of the way back leaves the rest, and the thread goes on from there" {
  spots = [124, 94, 64, 94, 96].map(pore => Layout.lying.spot(pore))
  expect dragged(:lying, spots, 16) == [124, 109, 94, 95, 96]
}

test "a way back that's well clear of the way out makes a loop, even of brushed pores" {
  layout = Layout.lying
  (from, to, middle) = (layout.spot(4), layout.spot(34), layout.middle(joining(18, 19)))
  (gap, size) = each((0.18, 1), (0.24, 5))
  aside = Point(gap / 2.0, 0.0)
  expect dragged(layout, [from, middle + aside, to, middle - aside, from], 10).size == size
}

test "going twice round a ring isn't going back" {
  ring: List<Pore> = [1, 2, 17, 32, 31, 15]
  pores = ring + ring + [1]
  expect dragged(:lying, pores.map(pore => Layout.lying.spot(pore)), each(1, 10)) == pores
}

test "a triangle grows however flat it's traced, if its three pores were meant" {
  layout = Layout.lying
  (from, to) = (layout.spot(1) + Point(0.0, 0.32), layout.spot(2) + Point(0.0, 0.32))
  corner = layout.spot(16) - Point(0.0, 0.32)
  expect dragged(layout, [from, to, corner, from], each(1, 10)) == [1, 2, 16, 1]

  // It stays, even if the pointer then leaves by the way that it came.
  stem = layout.spot(0)
  expect dragged(layout, [stem, from, to, corner, from, stem], 10) == [0, 1, 2, 16, 1, 0]
}

test "any small triangle grows, with any corner flattened as far as it's still meant" (
  layout: Layout,
  seed: u32,
  events: EventCount,
) {
  (pores, points) = flat_triangle(layout, seed)
  expect followed(layout, reported(points, events), Network(Level(""))).0 == pores
}

test "any shaky trace or flat triangle grows up to what stops it, and still says so at the end" (
  layout: Layout,
  seed: u32,
  events: EventCount,
  is_triangle: Bool,
) {
  walk = ramble(seed)
  (pores, points) = if is_triangle {
    flat_triangle(layout, seed)
  } else {
    (walk, shaky_points(layout, walk, seed))
  }

  strands = strands_along(pores)

  // The rule is about threads that aren't gone back along.
  if Set.of(strands).size < strands.size { return }
  for paid in 0..strands.size {
    network = Network(Level("", growth: Growth(2 * paid)))
    (thread, refusal) = followed(layout, reported(points, events), network)
    expect thread.starts_with(pores[..paid + 1]) and refusal == :out_of_growth
  }
}

test "a flat loop keeps its meant pores as it nears a mushroom that it snagged before" {
  layout = Layout.lying
  misses = [(76, 0.1, 0.3), (91, 0.31, 0.07), (106, 0.04, -0.32), (92, -0.32, -0.02)]
  points = misses.map(((pore, x, y)) => layout.spot(pore) + Point(x, y))
  expect followed(layout, reported(points, 4), Network(handmade[5])).0 == [76, 92, 91, 106, 92]
}

test "of food and a mushroom that are side by side, the nearer one catches a press" {
  (level, layout) = (Level("F M"), Layout.lying)
  for (share, caught) in [(0.45, 0), (0.55, 1)] {
    expect pointed_pore(layout, layout.spot(0).toward(layout.spot(1), share), level) == caught
  }
}
