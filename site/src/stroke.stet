// Which pores a stroke of the maker's brush paints.
import ./picture/layout { Layout, Point }
import ./rules/lattice { Pore }

// Nowhere between the pores is this far from one, so a pointer that is has left the wood.
const reach = 0.7

const looks_per_step = 10.0

// The nearest pore to each point on the way, in order.
pub fn brushed(layout: Layout, from: Point, to: Point) -> List<Pore> {
  looks = (from.distance_to(to) * looks_per_step).to_int_clamped(1, 1000)
  var pores = List<Pore>()
  for look in 0..=looks {
    point = from.toward(to, F64(look) / F64(looks))
    pore = layout.nearest_pore(point)
    if layout.spot(pore).distance_to(point) < reach and not pores.has(pore) { pores.push(pore) }
  }

  pores
}
