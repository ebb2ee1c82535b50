// What the player is doing to the log. A gesture only changes the game once it's finished, so one
// that's interrupted leaves nothing behind.
import ./game
import ./picture/layout { Layout, Point }
import ./rules/lattice { Pore }
import ./rules/network { Refusal }
import ./rules/thread { Thread }

// Food, mushrooms and the tip of a thread hold the pointer from a little further than other pores.
const grip = 0.6

type Gesture = resting | drawing(Thread)

var gesture = Gesture.resting
var held_pointer: Int? = none

pub var cursor: Pore? = none
pub var refusal: Refusal? = none

// The network as it would be if the gesture finished now.
pub live draft = match @gesture {
  :resting => game.network
  :drawing(thread) => thread.added_to(game.network)
}

pub fn press(event: PointerEvent) {
  if @held_pointer is not none or event.button != 0 or game.is_hunting { return }
  game.keep_growing()
  @held_pointer = event.id
  pore = pore_under(event)
  @gesture = :drawing(Thread(pore))
  aim_at(pore)
}

pub fn move(event: PointerEvent) {
  if @held_pointer is some(id) and id != event.id { return }
  aim_at(pore_under(event))
}

pub fn lift(event: PointerEvent) {
  if @held_pointer != event.id { return }
  @held_pointer = none
  finish()
}

pub fn leave() {
  if @held_pointer is none { @cursor = none }
}

pub fn cancel() {
  @gesture = :resting
  @held_pointer = none
  @refusal = none
}

fn finish() {
  game.change_network(@draft)
  @gesture = :resting
}

fn aim_at(pore: Pore) {
  @cursor = pore
  if edit @gesture is :drawing(thread) { @refusal = thread.reach(pore, game.network) }
}

fn locate(event: PointerEvent) -> (Layout, Point) {
  layout = Layout(event.width, event.height)
  (layout, Point(event.x, event.y) * (layout.width() / event.width))
}

fn pore_under(event: PointerEvent) -> Pore {
  (layout, point) = locate(event)
  var sticky = game.puzzle.level.food + game.puzzle.level.mushrooms
  if @gesture is :drawing(thread) { sticky.push(thread.tip()) }
  sticky.first_where(pore => layout.spot(pore).distance_to(point) < grip)
    else layout.nearest_pore(point)
}
