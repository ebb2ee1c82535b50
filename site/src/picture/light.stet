// Eases the picture toward what the rules say is fed, so that light runs along a new thread and
// drains from a cut one.
import ../rules/glow { fed_pores }
import ../rules/lattice { Strand, pore_count }
import ../rules/network { Network }

const seconds_to_kindle = 0.12
const seconds_to_fade = 0.6

pub type Light {
  pub readonly glow: [F64; pore_count],
  // This sets which way the sparks travel along each strand.
  pub readonly steps_from_food: [Int; pore_count],
}

pub fn Light.new() -> Light {
  Light { glow: [0.0; pore_count], steps_from_food: [pore_count; pore_count] }
}

pub fn Light.advance(edit self, network: Network, bites: [Strand], seconds: F64) {
  @steps_from_food = @next_steps(network, bites)
  fed = fed_pores(network, bites)
  for pore in 0..pore_count {
    if not fed[pore] {
      @glow[pore] = max(@glow[pore] - seconds / seconds_to_fade, 0.0)
    } else if @steps_from_food[pore] < pore_count {
      @glow[pore] = min(@glow[pore] + seconds / seconds_to_kindle, 1.0)
    }
  }
}

// News of food travels one strand in each frame.
fn Light.next_steps(self, network: Network, bites: [Strand]) -> [Int; pore_count] {
  var steps = [pore_count; pore_count]
  for patch in network.level.food { steps[patch] = 0 }
  for strand in network.strands {
    if bites.has(strand) { continue }
    steps[strand.low] = min(steps[strand.low], @steps_from_food[strand.high] + 1)
    steps[strand.high] = min(steps[strand.high], @steps_from_food[strand.low] + 1)
  }

  steps
}
