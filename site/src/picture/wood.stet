// The log, cut open to show its wood. This is only painted when the log or its size changes.
import browser
import math { tau }
import random { Rng }
import ../rules/lattice { Pore, neighbors, pore_count }
import ../rules/level { Level, Wood }
import ./bark { paint_bark, paint_greenery, trace_outline }
import ./brush { Pen, disc, line, oval, placed, stroke }
import ./layout { Layout, Point, heading }

pub fn paint_log(pen: Pen, layout: Layout, level: Level, seed: Int) {
  var rng = random.new(seed)
  pen.save()
  if layout == :upright { pen.transform(0, 1, 1, 0, 0, 0) }
  paint_bark(pen, edit rng)
  paint_inside(pen, level, seed, edit rng)
  paint_greenery(pen, edit rng)
  pen.restore()
}

fn paint_inside(pen: Pen, level: Level, seed: Int, edit rng: Rng) {
  trace_outline(pen, 0.55, edit rng)
  stroke(pen, 0.1, "#59402a")
  pen.fill_style = "#2b1f18"
  pen.fill()
  pen.save()
  pen.clip()
  for shadow in 1..=6 { stroke(pen, 0.22 * F64(shadow), "rgb(0 0 0 / 0.09)") }
  paint_soft_wood(pen, pores_of(level, :soft), seed)
  paint_heartwood(pen, pores_of(level, :heartwood), seed)
  knots = pores_of(level, :knot).map(spot)
  paint_grain(pen, knots, edit rng)
  for pore in 0..pore_count {
    disc(pen, spot(pore), 0.075, "rgb(0 0 0 / 0.4)")
    disc(pen, spot(pore), 0.042, "rgb(226 200 160 / 0.55)")
  }

  for knot in knots { paint_knot(pen, knot) }
  pen.restore()
}

fn spot(pore: Pore) -> Point { Layout.lying.spot(pore) }

fn pores_of(level: Level, wood: Wood) -> List<Pore> {
  var pores = List<Pore>()
  for pore in 0..pore_count {
    if level.wood[pore] == wood { pores.push(pore) }
  }

  pores
}

// Each pore has its own random numbers, so that painting one in the maker leaves the rest still.
fn rng_at(pore: Pore, seed: Int, layer: Int) -> Rng {
  random.stream(seed, layer * pore_count + pore)
}

// Covers the pores, and the wood between those that are neighbors.
fn paint_patch(pen: Pen, pores: [Pore], radius: F64, color: Str, seed: Int, layer: Int) {
  for pore in pores {
    var rng = rng_at(pore, seed, layer)
    disc(pen, spot(pore), radius, color)
    for other in neighbors(pore).filter(other => pores.has(other)) {
      line(pen, [spot(pore), spot(other)], 2.0 * radius, color)
      for _ in 0..9 {
        edge = spot(pore).toward(spot(other), 0.5 * rng.float())
          + heading(tau * rng.float()) * (radius - 0.07)
        disc(pen, edge, 0.06 + 0.1 * rng.float(), color)
      }
    }
  }
}

// Soft wood is speckled and heartwood is hatched, so that color isn't all that tells them apart.
fn paint_soft_wood(pen: Pen, pores: [Pore], seed: Int) {
  paint_patch(pen, pores, 0.42, "#3e3220", seed, 1)
  paint_patch(pen, pores, 0.32, "#54472a", seed, 2)
  for pore in pores {
    var rng = rng_at(pore, seed, 3)
    for _ in 0..30 {
      fleck = spot(pore) + heading(tau * rng.float()) * (0.52 * rng.float().sqrt())
      size = 0.01 + 0.022 * rng.float()
      oval(pen, fleck, 1.7 * size, size, if rng.chance(0.6) { "#3a2e1c" } else { "#6c5d38" })
    }
  }
}

fn paint_heartwood(pen: Pen, pores: [Pore], seed: Int) {
  paint_patch(pen, pores, 0.56, "#3b1915", seed, 1)
  paint_patch(pen, pores, 0.45, "#571f1b", seed, 2)
  for pore in pores {
    var rng = rng_at(pore, seed, 3)
    for streak in -3..=3 {
      middle = spot(pore) + Point(0.1 * rng.float() - 0.05, 0.12 * F64(streak))
      reach = Point(0.44 - 0.025 * F64(streak * streak), -0.05)
      line(pen, [middle - reach, middle + reach], 0.025, "#732c22")
    }
  }
}

fn paint_grain(pen: Pen, knots: [Point], edit rng: Rng) {
  for fiber in 0..64 {
    y = 1.0 + 0.135 * F64(fiber) + 0.1 * rng.float()
    points = List.filled_by(90, step => grain_point(0.2 * F64(step), y, knots))
    color = if rng.chance(0.6) { "rgb(0 0 0 / 0.16)" } else { "rgb(255 205 150 / 0.045)" }
    line(pen, points, 0.012 + 0.03 * rng.float(), color)
  }
}

// The grain waves gently, and parts to go round each knot.
fn grain_point(x: F64, y: F64, knots: [Point]) -> Point {
  point = Point(x, y + 0.09 * (0.7 * x + 1.3 * y).sin() + 0.03 * (2.1 * x - 3.0 * y).sin())
  var push = 0.0
  for knot in knots {
    distance = point.distance_to(knot)
    push += (point.y - knot.y) * (-1.4 * distance * distance).exp()
  }

  point + Point(0.0, push)
}

fn paint_knot(pen: Pen, center: Point) {
  for layer, color in ["#1a110c", "#54402c", "#271a12", "#453222", "#1a110c", "#050404"] {
    size = 0.56 - 0.06 * F64(layer)
    tilt = 3.0 * center.x + 0.5 * F64(layer)
    placed(pen, center, tilt, size, () => oval(pen, Point(0.03, 0.0), 1.0, 0.88, color))
  }
}
