// The fungus's threads, which glow where they're fed.
import browser
import math { tau }
import random
import ../rules/lattice { Strand }
import ./brush { Pen, add_line, disc, line, stroke }
import ./landmarks { foxfire }
import ./layout { Layout, Point }
import ./light { Light }

pub fn paint_strands(pen: Pen, layout: Layout, strands: [Strand], light: Light, seconds: F64) {
  // The haze is one path, so that it isn't brighter where two strands overlap.
  pen.begin_path()
  for strand in strands {
    if glow_of(strand, light) > 0.5 { add_line(pen, curve(layout, strand)) }
  }

  for width in [0.7, 0.48, 0.3, 0.17] { stroke(pen, width, "rgb({foxfire} / {0.026 / width})") }
  for strand in strands { paint_strand(pen, layout, strand, glow_of(strand, light)) }
  for strand in strands { paint_spark(pen, layout, strand, light, seconds) }
  paint_junctions(pen, layout, strands, light)
}

pub fn paint_stumps(pen: Pen, layout: Layout, bitten: Strand, light: Light) {
  points = curve(layout, bitten)
  line(pen, points[..3], 0.065, thread_color(light.glow[bitten.low]))
  line(pen, points[points.size - 3..], 0.065, thread_color(light.glow[bitten.high]))
}

fn glow_of(strand: Strand, light: Light) -> F64 {
  min(light.glow[strand.low], light.glow[strand.high])
}

fn thread_color(glow: F64) -> Text { "hsl(152 {4.0 + 96.0 * glow}% {60.0 + 20.0 * glow}%)" }

// A strand wavers a little, but always passes through its ends and its middle.
fn point_along(layout: Layout, strand: Strand, share: F64) -> Point {
  (from, to) = (layout.spot(strand.low), layout.spot(strand.high))
  waver = 0.045 * F64(7 * strand.low + strand.high).sin() * (tau * share).sin()
  from.toward(to, share) + (to - from).quarter_turned() * waver
}

fn curve(layout: Layout, strand: Strand) -> List<Point> {
  List.filled_by(9, i => point_along(layout, strand, F64(i) / 8.0))
}

fn paint_strand(pen: Pen, layout: Layout, strand: Strand, glow: F64) {
  var rng = random.stream(strand.low, strand.high)
  along = layout.spot(strand.high) - layout.spot(strand.low)
  pen.begin_path()
  for side in [1.0, -1.0, 1.0, -1.0] {
    root = point_along(layout, strand, rng.float())
    bend = root + along.quarter_turned() * (side * (0.04 + 0.07 * glow))
    tip = root.toward(bend, 1.3 + 0.6 * rng.float()) + along * (0.3 * rng.float() - 0.15)
    pen.move_to(root.x, root.y)
    pen.quadratic_curve_to(bend.x, bend.y, tip.x, tip.y)
  }

  stroke(pen, 0.011, thread_color(glow))
  line(pen, curve(layout, strand), 0.065, thread_color(glow))
}

fn paint_spark(pen: Pen, layout: Layout, strand: Strand, light: Light, seconds: F64) {
  (to_low, to_high) = (light.steps_from_food[strand.low], light.steps_from_food[strand.high])
  travelled = (1.6 * seconds + 2.0 * F64(min(to_low, to_high))) % 3.0
  if travelled > 1.0 or glow_of(strand, light) < 1.0 { return }
  spark = point_along(layout, strand, if to_low < to_high { travelled } else { 1.0 - travelled })
  disc(pen, spark, 0.12, "rgb(255 226 140 / 0.3)")
  disc(pen, spark, 0.058, "#fff6d0")
}

fn paint_junctions(pen: Pen, layout: Layout, strands: [Strand], light: Light) {
  for pore, glow in light.glow {
    if strands.count(strand => strand.touches(pore)) > 2 {
      disc(pen, layout.spot(pore), 0.11, thread_color(glow))
    }
  }
}
