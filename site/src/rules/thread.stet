// A thread that's being drawn. It follows the pointer from pore to pore, and only becomes part of
// the network when it's let go.
import ./lattice {
  Pore, Strand, half_steps_along, neighbors, row_of, steps_between, joining, strands_along,
}
import ./network { Network, Refusal, grown_in_turn }

// A pore that was meant but refused, and the thread's route up to and including it.
data Stop { route: List<Pore>, refusal: Refusal }

pub type Thread {
  pub readonly pores: List<Pore>,
  // Those of its pores that the pointer has passed squarely. The rest were only brushed.
  meant: List<Pore> = [],
  // These stand until the pointer goes back, so that finishing a loop doesn't undo them.
  stops: List<Stop> = [],
  pub readonly last_target: Pore,
}
  claim @pores.size > 0
  claim every i in 1..@pores.size { steps_between(@pores[i - 1], @pores[i]) == 1 }
  // A thread never turns straight back on itself, which would leave the strand that it turned on.
  claim every i in 2..@pores.size { @pores[i] != @pores[i - 2] }

pub fn Thread.new(start: Pore) -> Thread { Thread { pores: [start], last_target: start } }

pub fn Thread.tip(self) -> Pore { @pores[@pores.size - 1] }

pub fn Thread.strands(self) -> List<Strand> { strands_along(@pores) }

pub fn Thread.is_meant(self, pore: Pore) -> Bool { @meant.has(pore) }

pub fn Thread.is_on_way_to_stop(self, pore: Pore) -> Bool {
  @stops.any(stop => stop.route.has(pore))
}

pub fn Thread.added_to(self, take network: Network) -> Network {
  claim result.level == old network.level
  claim result.strands == grown_in_turn(result.level, old network.strands, strands_along(@pores))

  network.grow_all(@strands())
  network
}

// Grows straight toward the target, and returns what stopped it if it didn't get there. Going back
// along the thread winds it in. `passed` has the pores that the pointer passed squarely on its way.
pub fn Thread.reach(edit self, target: Pore, network: Network, passed: [Pore] = []) -> Refusal? {
  retraced = @stops.find_where(stop => stop.is_retraced(@last_target, target, passed))
  if retraced is some(first) { @stops.truncate(first) }
  @last_target = target
  @update_meant(passed)
  for pore in straight_line(@tip(), target) {
    if @step_to(pore, network) is some(refusal) {
      if passed.has(pore) and @stop_ahead() is none {
        @stops.push(Stop { route: @pores + [pore], refusal })
      }

      return refusal
    }

    @update_meant(passed)
  }

  @stops.last()?.refusal
}

// Keeps the first `length` pores, and forgets whatever stopped the thread beyond them. What stopped
// it at the last of them stands, unless the pointer passed over that on its way.
pub fn Thread.wind_back_to(edit self, length: Size, passed: [Pore]) {
  require 0 < length <= @pores.size
  claim @pores == (old @pores)[..length]

  @pores.truncate(length)
  @stops.retain(stop => stop.route.size <= length + 1)
  @stops.retain(stop => stop.route.size <= length or not passed.has(stop.route[length]))
  @update_meant([])
}

// What stopped the thread when it went on from here.
fn Thread.stop_ahead(self) -> Refusal? {
  @stops.last_where(stop => stop.route.starts_with(@pores))?.refusal
}

// A pore that has been wound in is forgotten.
fn Thread.update_meant(edit self, passed: [Pore]) {
  @meant = @pores.filter(pore => @meant.has(pore) or passed.has(pore))
}

fn Thread.is_tip_meant(self) -> Bool { @meant.has(@tip()) }

fn Thread.is_tip_needed(self, network: Network) -> Bool {
  tip = @tip()
  network.level.is_landmark(tip) or network.touches(tip) or @pores.count(other => other == tip) > 1
}

fn Thread.before_tip(self) -> Pore? { @pores.get(@pores.size - 2) }

// A pointer that has run on from a stop and come round behind the tip isn't going back.
fn Thread.wind_in(edit self) -> Refusal? {
  require @pores.size > 1

  if @is_tip_meant() and @stop_ahead() is some(refusal) { return refusal }
  _ = @pores.pop()
  none
}

fn Thread.step_to(edit self, pore: Pore, network: Network) -> Refusal? {
  // However sharp the turn, the thread goes on from a pore that was meant.
  claim if result is none and old (@is_tip_meant() and @before_tip() != pore) {
    @pores == old @pores + [pore]
  }

  // A step back winds in the tip, whatever is there, unless the thread has been stopped.
  claim if old (@before_tip() == pore and @stops.is_empty()) {
    result is none and @pores + [old @tip()] == old @pores
  }

  // A pore that was meant is only ever lost by winding in.
  claim every kept in old @pores {
    if old @meant.has(kept) and not @pores.has(kept) {
      (old @pores).starts_with(@pores) and @tip() == pore
    }
  }

  var next = self
  if @before_tip() is some(before_tip) {
    if pore == before_tip { return @wind_in() }

    // A wobbly hand goes round two sides of a triangle. That's only worth paying for if the player
    // meant the corner, or there's something at it.
    if steps_between(before_tip, pore) == 1
        and not @is_tip_meant()
        and not @is_tip_needed(network) {
      _ = next.pores.pop()

      // A hand wobbles on its way back too, and that winds in the tip, whatever is there.
      if next.before_tip() == pore {
        if next.wind_in() is some(refusal) { return refusal }
        self = next
        return none
      }
    }
  }

  var trial = next.added_to(network)
  if trial.grow(joining(next.tip(), pore)) is some(refusal) { return refusal }
  next.pores.push(pore)
  self = next
  none
}

// A quick pointer can come back over the refused pore, though the line between its targets doesn't.
fn Stop.is_retraced(self, from: Pore, to: Pore, passed: [Pore]) -> Bool {
  (last, refused) = (@route[@route.size - 2], @route[@route.size - 1])
  goes_back_along(@route, from, to) or (from != last and to == last and passed.has(refused))
}

fn goes_back_along(route: [Pore], from: Pore, to: Pore) -> Bool {
  var here = from
  for pore in straight_line(from, to) {
    for i in 1..route.size {
      if route[i] == here and route[i - 1] == pore { return true }
    }

    here = pore
  }

  false
}

// The pores after `from` on a shortest way to `to`, which keeps close to the line between them.
fn straight_line(from: Pore, to: Pore) -> List<Pore> {
  var line = List<Pore>(), here = from
  while here != to {
    here = neighbors(here).min_by(pore => (steps_between(pore, to), drift(from, to, pore)))
      else panic("every pore has neighbors")
    line.push(here)
  }

  line
}

// This grows with a pore's distance from the line through `from` and `to`.
fn drift(from: Pore, to: Pore, pore: Pore) -> Int {
  (line_along, line_across) = offset(from, to)
  (along, across) = offset(from, pore)
  (line_along * across - line_across * along).abs()
}

fn offset(from: Pore, to: Pore) -> (Int, Int) {
  (half_steps_along(to) - half_steps_along(from), row_of(to) - row_of(from))
}
