// Turns the way that a held pointer takes into a thread.
import ./picture/layout { Layout, Point }
import ./rules/lattice { Pore, neighbors, steps_between }
import ./rules/level { Level }
import ./rules/network { Network, Refusal }
import ./rules/thread { Thread }
import ./track { Track }

// Food, mushrooms and the tip of a thread hold the pointer from a little further than other pores.
const grip = 0.6

// A drag passes a pore squarely if it comes this near, and from any further off only brushes it.
const square_reach = 1.0 / 3.0

// A pointer that's this near where it was pressed hasn't gone anywhere.
pub const slip = 0.2

// The inside of a sharp turn brushes the pore before the corner, and so does going back. Only
// where the pointer goes next tells them apart.
data Graze { pore: Pore, corner: Pore }

pub type Drag {
  pub readonly thread: Thread,
  // Where it was pressed, if that only brushed the thread's first pore.
  loose_press: Point?,
  graze: Graze? = none,
  track: Track = Track(),
}

pub fn Drag.new(layout: Layout, start: Pore, press: Point) -> Drag {
  is_loose = layout.spot(start).distance_to(press) > square_reach
  Drag { thread: Thread(start), loose_press: if is_loose { press } else { none } }
}

// Follows the pointer from one event to the next, and returns what has stopped the thread.
pub fn Drag.follow(
  edit self,
  layout: Layout,
  from: Point,
  to: Point,
  network: Network,
) -> Refusal? {
  passed = layout.pores_near(from, to, square_reach)
  if @graze is some(graze) {
    if passed.any(pore => steps_between(pore, graze.corner) <= 1) {
      @graze = none
    } else if not graze.may_be_turning(layout, to) {
      // It was going back after all.
      _ = @thread.reach(graze.pore, network)
      @graze = none
    }
  }

  target = @pick_target(layout, to, network.level)
  @wind_back(target, to, passed)
  refusal = @thread.reach(target, network, passed: passed)

  // With nothing left to wind in, coming back the same way forgets what stopped the thread.
  if @thread.pores.size == 1 and @is_back_at_press(to) and @track.leads_back(0, to) {
    self = Drag { thread: Thread(@thread.tip()), loose_press: @loose_press }
    return none
  }

  @track.add(to, passed, @thread.pores.size)
  refusal
}

// Winds the thread in, if the pointer has come back its own way to a pore on it.
fn Drag.wind_back(edit self, target: Pore, point: Point, passed: [Pore]) {
  // A press that only brushed its pore isn't the corner of a loop.
  may_close = not @is_back_at_press(point)
  for length in 1..@thread.pores.size {
    if @thread.pores[length - 1] != target or not @track.leads_back(length, point) { continue }
    all_passed = @track.passed_since(length) + passed
    if has_flat_loop(@thread.pores[length - 1..], all_passed, may_close) { continue }
    @thread.wind_back_to(length, all_passed)
    return
  }
}

// A very flat loop looks like going back, but no line passes squarely over three pores that are all
// neighbors. Such a loop is about to close at the first of these pores, or has closed at another.
fn has_flat_loop(pores: [Pore], passed: [Pore], may_close: Bool) -> Bool {
  closed = pores.filter(pore => passed.has(pore) and pores.count(other => other == pore) > 1)
  for corner in if may_close { [pores[0]] + closed } else { closed } {
    beside = neighbors(corner).filter(pore => passed.has(pore))
    if beside.any(a => beside.any(b => steps_between(a, b) == 1)) { return true }
  }

  false
}

fn Drag.pick_target(edit self, layout: Layout, point: Point, level: Level) -> Pore {
  if @is_back_at_press(point) { return @thread.pores[0] }

  // Some pores are so close that one's grip would pull the thread off another that was meant.
  if layout.pores_near(point, point, square_reach) is [meant] { return meant }
  pore = pointed_pore(layout, point, level, tip: @thread.tip())
  if @graze_past_stop(pore) is some(graze) and graze.may_be_turning(layout, point) {
    @graze = graze
    return graze.corner
  }

  graze = graze_at(pore, @thread) else return pore
  if not graze.may_be_turning(layout, point) { return pore }
  @graze = graze
  @thread.tip()
}

// A press between two pores counted as one of them, so coming back to it counts as that one again.
fn Drag.is_back_at_press(self, point: Point) -> Bool {
  press = @loose_press else return false
  point.distance_to(press) <= slip and (@thread.pores.size == 1 or @track.leads_back(1, point))
}

// Once a thread is stopped, the pointer turns its corners at pores that the thread never reached.
fn Drag.graze_past_stop(self, pore: Pore) -> Graze? {
  corner = @thread.last_target
  is_graze = @thread.is_on_way_to_stop(pore)
    and steps_between(pore, corner) == 1
    and @track.passed_since(0).has(corner)
  if is_graze { Graze { pore, corner } } else { none }
}

// This is none unless the thread last went from this pore to one that was meant.
fn graze_at(pore: Pore, thread: Thread) -> Graze? {
  at = try thread.pores.find_last(pore)
  corner = try thread.pores.get(at + 1)

  // A mushroom that snagged the thread from beside a step is brushed again on the way back.
  is_snag =
    not thread.is_meant(pore) and at > 0 and steps_between(thread.pores[at - 1], corner) == 1
  if thread.is_meant(corner) and not is_snag { Graze { pore, corner } } else { none }
}

// True while the pointer keeps close to a step that goes on from the corner.
fn Graze.may_be_turning(self, layout: Layout, point: Point) -> Bool {
  onward = neighbors(@corner).filter(next => next != @pore)
  corner = layout.spot(@corner)
  onward.any(next => point.distance_to_line(corner, layout.spot(next)) <= square_reach)
}

pub fn pointed_pore(layout: Layout, point: Point, level: Level, tip: Pore? = none) -> Pore {
  // In a made log they can be side by side, and then the nearer one has the pointer.
  var sticky =
    (level.food + level.mushrooms).sorted_by(pore => layout.spot(pore).distance_to(point))
  if tip is some(pore) { sticky.push(pore) }
  sticky.first_where(pore => layout.spot(pore).distance_to(point) < grip)
    else layout.nearest_pore(point)
}
