// What the player is doing to the log. A gesture only changes the game once it's finished, so one
// that's interrupted leaves nothing behind.
import ./game
import ./picture/layout { Layout, Point }
import ./rules/lattice { Pore }
import ./rules/network { Network, Refusal }
import ./rules/thread { Thread }

// Food, mushrooms and the tip of a thread hold the pointer from a little further than other pores.
const grip = 0.6

// The shears cut a strand if they pass this near its middle. Any further, and pruning along a
// thread would take the branches off it too.
const shears_reach = 0.4

pub type Tool = grow | prune

type Gesture = resting | drawing(Thread) | pruning(left: Network, last_point: Point)

var gesture = Gesture.resting
var held_pointer: Int? = none

pub var tool = Tool.grow
pub var cursor: Pore? = none
pub var refusal: Refusal? = none

// The network as it would be if the gesture finished now.
pub live draft = match @gesture {
  :resting => game.network
  :drawing(thread) => thread.added_to(game.network)
  :pruning(left, _) => left
}

pub fn pick_up(chosen: Tool) { @tool = chosen }

pub fn press(event: PointerEvent) {
  if @held_pointer is not none or event.button is not 0 | 2 or game.is_hunting { return }
  game.keep_growing()
  @held_pointer = event.id
  @refusal = none
  @gesture = if @tool == :prune or event.button == 2 {
    :pruning(game.network, locate(event).1)
  } else {
    :drawing(Thread(pore_under(event)))
  }

  move(event)
}

pub fn move(event: PointerEvent) {
  if @held_pointer is some(id) and id != event.id { return }
  aim_at(pore_under(event))
  prune_toward(event)
}

pub fn lift(event: PointerEvent) {
  if @held_pointer != event.id { return }
  @held_pointer = none
  finish()
}

pub fn leave() {
  if @held_pointer is none { @cursor = none }
}

pub fn cancel() {
  @gesture = :resting
  @held_pointer = none
  @refusal = none
}

fn finish() {
  game.change_network(@draft)
  @gesture = :resting
}

fn aim_at(pore: Pore) {
  @cursor = pore
  if edit @gesture is :drawing(thread) { @refusal = thread.reach(pore, game.network) }
}

// A quick pointer moves a long way between events, so this looks all along the way.
fn prune_toward(event: PointerEvent) {
  (layout, point) = locate(event)
  if edit @gesture is :pruning(left, last_point) {
    for strand in game.network.strands {
      if layout.middle(strand).distance_to_line(last_point, point) < shears_reach {
        left.prune(strand)
      }
    }

    last_point = point
  }
}

fn locate(event: PointerEvent) -> (Layout, Point) {
  layout = Layout(event.width, event.height)
  (layout, Point(event.x, event.y) * (layout.width() / event.width))
}

fn pore_under(event: PointerEvent) -> Pore {
  (layout, point) = locate(event)
  var sticky = game.puzzle.level.food + game.puzzle.level.mushrooms
  if @gesture is :drawing(thread) { sticky.push(thread.tip()) }
  sticky.first_where(pore => layout.spot(pore).distance_to(point) < grip)
    else layout.nearest_pore(point)
}
