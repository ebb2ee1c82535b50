// Where the pointer was as it drew a thread. A line can run between two pores, and brush one on the
// way out and the other on the way back, so the pores alone can't tell going back from a loop.
import ./picture/layout { Point }
import ./rules/lattice { Pore }

// The way back is the same as the way out if they're never more than this many steps apart.
const leeway = 0.2

// `passed` has the pores that were just passed squarely, and `length` is how many the thread had.
data Mark { point: Point, passed: List<Pore>, length: Size }

pub type Track { marks: List<Mark> }

pub fn Track.new() -> Track { Track { marks: [] } }

// Any part of the thread that has been wound in is forgotten.
pub fn Track.add(edit self, point: Point, passed: [Pore], length: Size) {
  @marks.retain(mark => mark.length <= length)
  @marks.push(Mark { point, passed, length })
}

// The pores that the pointer has passed squarely, since the thread was this short.
pub fn Track.passed_since(self, length: Size) -> List<Pore> {
  @marks.filter(mark => mark.length > length).flat_map(mark => mark.passed)
}

// Whether the pointer has gone out and come back the same way, since the thread was this short.
pub fn Track.leads_back(self, length: Size, point: Point) -> Bool {
  // A slow hand trembles back and forth, so its smallest moves are left out.
  var way = List<Point>()
  for mark in @marks {
    is_tremor = way.last() is some(last) and last.distance_to(mark.point) < leeway
    if mark.length > length and not is_tremor { way.push(mark.point) }
  }

  not way.is_empty() and is_there_and_back([point] + way + [point])
}

// Walks in from both ends of the way, which have to keep together until they meet.
fn is_there_and_back(way: [Point]) -> Bool {
  var out = 0, back = way.size - 1
  while back - out > 2 {
    out_gap = way[out + 1].distance_to_line(way[back], way[back - 1])
    back_gap = way[back - 1].distance_to_line(way[out], way[out + 1])
    if min(out_gap, back_gap) > leeway { return false }
    if out_gap <= back_gap { out += 1 } else { back -= 1 }
  }

  true
}
