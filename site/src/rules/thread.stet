// A thread that's being drawn. It follows the pointer from pore to pore, and only becomes part of
// the network when it's let go.
import ./lattice {
  Pore, Strand, half_steps_along, neighbors, row_of, steps_between, joining, strands_along,
}
import ./network { Network, Refusal }

pub type Thread { pub readonly pores: List<Pore> }
  claim @pores.size > 0

pub fn Thread.new(start: Pore) -> Thread { Thread { pores: [start] } }

pub fn Thread.tip(self) -> Pore { @pores[@pores.size - 1] }

pub fn Thread.strands(self) -> List<Strand> { strands_along(@pores) }

pub fn Thread.added_to(self, take network: Network) -> Network {
  network.grow_all(@strands())
  network
}

// Grows straight toward the target, and returns what stopped it if it didn't get there. Going back
// along the thread winds it in.
pub fn Thread.reach(edit self, target: Pore, network: Network) -> Refusal? {
  for pore in straight_line(@tip(), target) {
    if @step_to(pore, network) is some(refusal) { return refusal }
  }

  none
}

fn Thread.step_to(edit self, pore: Pore, network: Network) -> Refusal? {
  var next = self
  if @pores is [.., before_tip, tip] {
    if pore == before_tip {
      _ = @pores.pop()
      return none
    }

    // A wobbly hand goes round two sides of a triangle. That's only worth paying for if there's
    // something at the corner.
    is_corner_needed = network.level.is_landmark(tip)
      or network.touches(tip)
      or @pores.count(other => other == tip) > 1
    if steps_between(before_tip, pore) == 1 and not is_corner_needed { _ = next.pores.pop() }
  }

  var trial = next.added_to(network)
  if trial.grow(joining(next.tip(), pore)) is some(refusal) { return refusal }
  next.pores.push(pore)
  self = next
  none
}

// The pores after `from` on a shortest way to `to`, which keeps close to the line between them.
fn straight_line(from: Pore, to: Pore) -> List<Pore> {
  var line = List<Pore>(), here = from
  while here != to {
    here = neighbors(here).min_by(pore => (steps_between(pore, to), drift(from, to, pore)))
      else panic("every pore has neighbors")
    line.push(here)
  }

  line
}

// This grows with a pore's distance from the line through `from` and `to`.
fn drift(from: Pore, to: Pore, pore: Pore) -> Int {
  (line_along, line_across) = offset(from, to)
  (along, across) = offset(from, pore)
  (line_along * across - line_across * along).abs()
}

fn offset(from: Pore, to: Pore) -> (Int, Int) {
  (half_steps_along(to) - half_steps_along(from), row_of(to) - row_of(from))
}
