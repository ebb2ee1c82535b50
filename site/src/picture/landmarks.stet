// The mushrooms and the patches of food.
import browser
import ./brush { Pen, disc, halo, line, oval, placed, stroke }
import ./layout { Layout, Point, heading }

pub const foxfire = "84 255 178"

data Tint { cap: Text, gills: Text, stem: Text, spots: Text }

const unlit = Tint { cap: "#8b8796", gills: "#46424f", stem: "#a09aa0", spots: "#b4b0bd" }
const lit = Tint { cap: "#5dffb4", gills: "#12a872", stem: "#d2ffe8", spots: "#f2fff8" }

// `glow` goes from 0 for a dark mushroom to 1 for a bright one.
pub fn paint_mushroom(pen: Pen, layout: Layout, center: Point, glow: F64, seconds: F64) {
  foot = center + Point(0.0, 0.16)
  breath = (1.6 * seconds + 2.0 * foot.x).sin()
  oval(pen, foot + Point(0.0, 0.07), 0.3, 0.1, "rgb(0 0 0 / 0.35)")
  if glow > 0.0 {
    // The picture's edge would cut a straight line through it.
    cap = foot - Point(0.0, 0.35)
    halo(pen, cap, min(1.9 + 0.12 * breath, layout.room_round(cap)), foxfire, 0.45 * glow)
  }

  placed(pen, foot + Point(0.0, 0.06), 0.04 * breath * glow, 0.9 + 0.2 * glow, () => {
    if glow < 1.0 { paint_cluster(pen, unlit) }
    pen.global_alpha = glow
    paint_cluster(pen, lit)
  })

  for spore in 0..4 {
    age = (0.22 * seconds + 0.25 * F64(spore) + foot.x) % 1.0
    drift = Point(0.4 * (5.0 * age + 2.4 * F64(spore)).sin(), -0.6 - age)
    disc(pen, foot + drift, 0.022, "rgb(190 255 225 / {glow * 3.0 * age * (1.0 - age)})")
  }
}

fn paint_cluster(pen: Pen, tint: Tint) {
  placed(pen, Point(-0.08, 0.0), -0.7, 0.52, () => paint_toadstool(pen, tint))
  placed(pen, Point(0.08, 0.0), 0.75, 0.42, () => paint_toadstool(pen, tint))
  paint_toadstool(pen, tint)
}

fn paint_toadstool(pen: Pen, tint: Tint) {
  oval(pen, Point(0.0, -0.4), 0.32, 0.075, tint.gills)
  pen.begin_path()
  pen.move_to(0, -0.02)
  pen.quadratic_curve_to(-0.05, -0.2, 0, -0.38)
  stroke(pen, 0.1, tint.stem)
  pen.begin_path()
  pen.move_to(-0.34, -0.4)
  pen.bezier_curve_to(-0.3, -0.78, 0.3, -0.78, 0.34, -0.4)
  pen.quadratic_curve_to(0, -0.45, -0.34, -0.4)
  pen.fill_style = tint.cap
  pen.fill()
  oval(pen, Point(-0.15, -0.53), 0.045, 0.032, tint.spots)
  oval(pen, Point(0.04, -0.62), 0.04, 0.025, tint.spots)
  oval(pen, Point(0.19, -0.5), 0.03, 0.025, tint.spots)
}

// Food is an acorn in a pool of amber sap.
pub fn paint_food(pen: Pen, center: Point, seconds: F64) {
  halo(pen, center, 1.3 + 0.08 * (1.2 * seconds + center.y).sin(), "255 176 60", 0.45)
  for lobe in 0..7 {
    disc(
      pen,
      center + heading(0.9 * F64(lobe) + center.x) * 0.25,
      0.13 + 0.025 * F64(lobe % 3),
      "#d98a22",
    )
  }

  disc(pen, center, 0.31, "#ffc555")
  placed(pen, center, 0.5, 1.0, () => {
    oval(pen, Point(0.0, 0.04), 0.135, 0.18, "#a85a1a")
    oval(pen, Point(-0.055, 0.07), 0.025, 0.07, "#dd9548")
    oval(pen, Point(0.0, -0.08), 0.17, 0.095, "#5c3312")
    line(pen, [Point(0.0, -0.15), Point(0.03, -0.23)], 0.045, "#5c3312")
  })
}
