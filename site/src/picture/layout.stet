// Where things are in the picture. Its unit of length is the distance between two pores.
import random
import ../rules/lattice { Pore, Strand, half_steps_along, pore_count, row_of }

pub const length = 18.0
pub const girth = 10.2

const first_pore = Point { x: 1.45, y: 1.75 }
const row_gap = 0.866

// Each pore is nudged off the lattice, so that the wood doesn't look ruled.
const spots = List.filled_by(pore_count, pore => nudged_spot(Pore(pore)))

pub data Point { x: F64, y: F64 }
pub Point is vector

pub fn Point.new(x: F64, y: F64) -> Point { Point { x, y } }

pub fn Point.distance_to(self, other: Point) -> F64 { (@x - other.x).hypot(@y - other.y) }

pub fn Point.toward(self, other: Point, share: F64) -> Point { self + (other - self) * share }

// The line stops at its two ends.
pub fn Point.distance_to_line(self, from: Point, to: Point) -> F64 {
  (line, offset) = (to - from, self - from)
  span = line.x * line.x + line.y * line.y
  share = if span == 0.0 { 0.0 } else { (line.x * offset.x + line.y * offset.y) / span }
  @distance_to(from.toward(to, share.clamp(0.0, 1.0)))
}

pub fn Point.quarter_turned(self) -> Point { Point(-@y, @x) }

pub fn heading(angle: F64) -> Point { Point(angle.cos(), angle.sin()) }

// On a tall screen the log stands upright, which leaves room for a finger between its pores.
pub type Layout = lying | upright

pub fn Layout.new(width: F64, height: F64) -> Layout {
  if height > width { :upright } else { :lying }
}

pub fn Layout.width(self) -> F64 {
  if self == :upright { girth } else { length }
}

// Takes a point on the lying log to its place in this layout.
pub fn Layout.place(self, point: Point) -> Point {
  if self == :upright { Point(point.y, point.x) } else { point }
}

pub fn Layout.shows(self, point: Point) -> Bool {
  corner = @place(Point(length, girth))
  0.0 <= point.x <= corner.x and 0.0 <= point.y <= corner.y
}

// How far a point is from the nearest edge of the picture.
pub fn Layout.room_round(self, point: Point) -> F64 {
  corner = @place(Point(length, girth))
  min(min(point.x, corner.x - point.x), min(point.y, corner.y - point.y))
}

pub fn Layout.spot(self, pore: Pore) -> Point { @place(spots[pore]) }

pub fn Layout.middle(self, strand: Strand) -> Point {
  @spot(strand.low).toward(@spot(strand.high), 0.5)
}

pub fn Layout.nearest_pore(self, point: Point) -> Pore {
  var nearest: Pore = 0
  for pore in 0..pore_count {
    if @spot(pore).distance_to(point) < @spot(nearest).distance_to(point) { nearest = pore }
  }

  nearest
}

// The pores that are within reach of the line between two points.
pub fn Layout.pores_near(self, from: Point, to: Point, reach: F64) -> List<Pore> {
  var near = List<Pore>()
  for pore in 0..pore_count {
    if @spot(pore).distance_to_line(from, to) <= reach { near.push(pore) }
  }

  near
}

fn nudged_spot(pore: Pore) -> Point {
  var rng = random.stream(7, pore)
  nudge = Point(rng.float() - 0.5, rng.float() - 0.5) * 0.13
  first_pore + Point(F64(half_steps_along(pore)) / 2.0, F64(row_of(pore)) * row_gap) + nudge
}
