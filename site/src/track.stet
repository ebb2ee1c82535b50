// Where the pointer was as it drew a thread. A line can run between two pores, and brush one on the
// way out and the other on the way back, so the pores alone can't tell going back from a loop.
import ./picture/layout { Point }
import ./rules/lattice { Pore, neighbors, steps_between }

// The way back is the same as the way out if they're never more than this many steps apart.
const leeway = 0.2

// `passed` has the pores that were just passed squarely, and `length` is how many the thread had.
data Mark { point: Point, passed: List<Pore>, length: Size }

pub type Track { marks: List<Mark> }

pub fn Track.new() -> Track { Track { marks: [] } }

// Any part of the thread that has been wound in is forgotten.
pub fn Track.add(edit self, point: Point, passed: [Pore], length: Size) {
  @marks.retain(mark => mark.length <= length)
  @marks.push(Mark { point, passed, length })
}

// Whether the pointer has gone out and come back the same way, since the thread was this short.
pub fn Track.is_retraced(self, point: Point, passed: [Pore], length: Size) -> Bool {
  since = @marks.filter(mark => mark.length > length)
  way = [point] + since.map(mark => mark.point) + [point]
  var turn = 0
  for at, other in way {
    if other.distance_to(point) > way[turn].distance_to(point) { turn = at }
  }

  (out, back) = (way[..turn + 1], way[turn..])
  turn > 0
    and not has_triangle(Set.of(since.flat_map(mark => mark.passed) + passed))
    and keeps_to(out, back)
    and keeps_to(back, out)
}

fn keeps_to(points: [Point], way: [Point]) -> Bool {
  points.all(point => {
    any i in 1..way.size { point.distance_to_line(way[i - 1], way[i]) <= leeway }
  })
}

// No line passes squarely over three pores that are all neighbors, but a very flat loop may.
fn has_triangle(pores: Set<Pore>) -> Bool {
  for corner in pores {
    beside = neighbors(corner).filter(pore => pores.has(pore))
    if beside.any(a => beside.any(b => steps_between(a, b) == 1)) { return true }
  }

  false
}
