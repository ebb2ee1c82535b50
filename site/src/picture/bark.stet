// The outside of a lying log: its bark, its sawn end, and the moss and ferns that grow on it.
import browser
import random { Rng }
import ./brush { Pen, add_line, disc, line, oval, placed }
import ./layout { Point, heading }

const center = Point(8.7, 5.2)
const half_length = 8.45
const half_girth = 4.6

pub fn paint_bark(pen: Pen, edit rng: Rng) {
  trace_outline(pen, 0.0, edit rng)
  pen.fill_style = "#2c1f16"
  pen.fill()
  pen.save()
  pen.clip()
  for _ in 0..900 {
    start = Point(rng.float() * 18.0 - 0.5, rng.float() * 10.0)
    end = start + Point(0.3 + rng.float(), 0.1 * rng.float() - 0.05)
    line(
      pen,
      [start, end],
      0.03 + 0.08 * rng.float(),
      if rng.chance(0.5) { "#170f0b" } else { "#443022" },
    )
  }

  pen.restore()
  paint_sawn_end(pen)
}

// Begins a path round the log's ragged edge, this far inside it.
pub fn trace_outline(pen: Pen, inset: F64, edit rng: Rng) {
  (x, y) = (half_length - inset, half_girth - inset)
  corners = [
    Point(0.4 - x, -y), Point(x - 0.4, -y), Point(x, 0.9 - y), Point(x, y - 0.9),
    Point(x - 0.4, y), Point(0.4 - x, y), Point(-x, y - 0.9), Point(-x, 0.9 - y),
  ]
  var points = List<Point>()
  for i, corner in corners {
    next = corners[(i + 1) % corners.size]
    notches = (corner.distance_to(next) * 3.0).to_int_clamped(1, 60)
    for notch in 0..notches {
      roughness = Point(rng.float() - 0.5, 0.5 * rng.float() - 0.25) * 0.24
      points.push(center + corner.toward(next, F64(notch) / F64(notches)) + roughness)
    }
  }

  pen.begin_path()
  add_line(pen, points)
  pen.close_path()
}

fn paint_sawn_end(pen: Pen) {
  middle = center + Point(half_length + 0.14, 0.0)
  oval(pen, middle - Point(0.1, 0.0), 0.78, half_girth + 0.03, "#2c1f16")
  for year in 0..11 {
    size = 0.94 - F64(year) * 0.085
    oval(
      pen,
      middle,
      0.58 * size,
      half_girth * size,
      if year % 2 == 0 { "#4d3826" } else { "#38271b" },
    )
  }
}

pub fn paint_greenery(pen: Pen, edit rng: Rng) {
  for _ in 0..11 {
    paint_moss(pen, Point(1.4 + 14.4 * rng.float(), center.y - half_girth + 0.1), edit rng)
  }

  for _ in 0..4 {
    paint_moss(pen, Point(1.4 + 14.4 * rng.float(), center.y + half_girth - 0.05), edit rng)
  }

  for x in [2.0 + 3.0 * rng.float(), 12.0 + 3.0 * rng.float()] {
    paint_fern(pen, Point(x, 0.75), -0.85, 0.07)
    paint_fern(pen, Point(x, 0.75), -2.35, -0.08)
  }
}

fn paint_moss(pen: Pen, middle: Point, edit rng: Rng) {
  for _ in 0..150 {
    offset = Point(rng.float() - rng.float(), 0.3 * (rng.float() - rng.float()))
    lightness = 15.0 - 30.0 * offset.y + 8.0 * rng.float()
    disc(
      pen,
      middle + offset,
      0.03 + 0.07 * rng.float(),
      "hsl({100 + rng.below(40)} 38% {lightness}%)",
    )
  }
}

fn paint_fern(pen: Pen, root: Point, angle: F64, curl: F64) {
  var tip = root
  for leaf in 0..15 {
    direction = angle + curl * F64(leaf)
    next = tip + heading(direction) * 0.11
    line(pen, [tip, next], 0.025, "#2c5a3c")
    placed(
      pen,
      next,
      direction,
      1.0,
      () => oval(pen, Point(0.0, 0.0), 0.038, 0.25 - 0.015 * F64(leaf), "#244d34"),
    )
    tip = next
  }
}
