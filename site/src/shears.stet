// Which strands a swipe of the shears cuts.
import ./picture/layout { Layout, Point }
import ./rules/lattice { Strand }

// The shears cut a strand if they pass this near its middle. Any further, and pruning along a
// thread would take the branches off it too.
const reach = 1.0 / 3.0

pub fn sheared(strands: [Strand], layout: Layout, from: Point, to: Point) -> List<Strand> {
  strands.filter(strand => layout.middle(strand).distance_to_line(from, to) < reach)
}
