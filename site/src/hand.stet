// What the player is doing to the log. A gesture only changes the game once it's finished, so one
// that's interrupted leaves nothing behind.
import ./drag { Drag, pointed_pore, slip }
import ./editor
import ./game
import ./picture/layout { Layout, Point }
import ./presses
import ./rules/change { Change }
import ./rules/design { Brush, Design, Excess }
import ./rules/glow { lights }
import ./rules/lattice { Pore, Strand, column_of, pore_at, row_of }
import ./rules/network { Refusal }
import ./rules/thread { Thread }
import ./shears { sheared }
import ./stroke { brushed }

pub type Tool = grow | prune

// A thread is drawn by dragging, or else pinned by one tap and stretched straight to the next.
type Gesture =
  | resting
  | drawing(Drag)
  | stretching(Thread)
  | pruning(cut: List<Strand>)
  | painting(List<Pore>)

const middle_pore: Pore = 67

data Press { pointer: Int, layout: Layout, pore: Pore, first_point: Point, last_point: Point }

fn Press.has_set_off(self, pore: Pore, point: Point) -> Bool {
  pore != @pore and point.distance_to(@first_point) > slip
}

var gesture = Gesture.resting
var held: Press? = none

pub var tool = Tool.grow
pub var cursor: Pore? = none
pub var refusal: Refusal? = none

// This stands in for the tool while the draft is being edited.
pub var brush = Brush.soft

// A pinned thread is aimed at the cursor, which is where the keys go on from.
tested claim if @gesture is :stretching(thread) { @cursor == thread.last_target }

// The network as it would be if the gesture finished now.
pub live preview = @gesture.change()?.made_to(game.network) else game.network

// And the same for the log itself.
pub live level = if game.is_editing { painted_design().0.level() } else { game.puzzle.level }

pub live lights_glowing = lights(@preview, [])
pub live pin = if @gesture is :stretching(thread) { thread.pores.first() } else { none }

fn Gesture.change(self) -> Change? {
  match self {
    :resting | :painting(_) => none
    :drawing(drawn) => Change.grow(drawn.thread)
    :stretching(thread) => Change.grow(thread)
    :pruning(cut) => Change.prune(cut)
  }
}

fn painted_design() -> (Design, Excess?) {
  var design = game.design
  :painting(pores) = @gesture else return (design, none)
  refused = design.apply(:stroke(@brush, pores))
  (design, refused)
}

pub fn pick_up(chosen: Tool) { @tool = chosen }

pub fn pick_brush(chosen: Brush) { @brush = chosen }

pub fn press(event: PointerEvent) {
  if @held is not none or event.button is not 0 | 2 or game.is_hunting { return }
  if game.is_editing and event.button != 0 { return }
  if not presses.accept_on_log(event) { return }
  game.keep_growing()
  (layout, point) = locate(event)
  @held = Press {
    pointer: event.id,
    layout,
    pore: pore_under(event),
    first_point: point,
    last_point: point,
  }

  @refusal = none
  if game.is_editing {
    @gesture = :painting([])
  } else if @tool == :prune or event.button == 2 {
    @gesture = :pruning([])
  }

  move(event)
}

pub fn move(event: PointerEvent) {
  pore = pore_under(event)
  start = @held else return aim_at(pore)
  if start.pointer != event.id { return }
  (layout, point) = locate(event)

  // When the log turns, the pointer is suddenly over another part of it, without having gone there.
  if layout != start.layout { return cancel() }

  // A quick pointer moves a long way between events, so each of these looks all along the way.
  match @gesture {
    :resting | :drawing(_) | :stretching(_) => steer_thread(start, pore, point)
    :pruning(_) => steer_shears(start, pore, point)
    :painting(pores) => steer_brush(start, pore, point, pores.size)
  }

  @held = Press { ..start, last_point: point }
}

fn steer_thread(start: Press, pore: Pore, point: Point) {
  if @gesture is not :drawing(_) and start.has_set_off(pore, point) {
    @gesture = :drawing(Drag(start.layout, start.pore, start.first_point))
  }

  if edit @gesture is :drawing(drawn) {
    @refusal = drawn.follow(start.layout, start.last_point, point, game.network)
    @cursor = drawn.thread.last_target
  } else {
    aim_at(pore)
  }
}

fn steer_shears(start: Press, pore: Pore, point: Point) {
  aim_at(pore)
  crossed = sheared(@preview.strands, start.layout, start.last_point, point)
  if edit @gesture is :pruning(cut) { cut.extend(crossed) }
}

fn steer_brush(start: Press, pore: Pore, point: Point, pores_painted: Int) {
  aim_at(pore)

  // A tap that slips paints just the one pore.
  if pores_painted == 1 and not start.has_set_off(pore, point) { return }
  paint(brushed(start.layout, start.last_point, point))
}

pub fn lift(event: PointerEvent) {
  if @held?.pointer != event.id { return }
  @held = none
  if is_dragging() { finish() } else { tap() }
}

pub fn interrupt(event: PointerEvent) {
  if @held?.pointer == event.id { cancel() }
}

pub fn leave() {
  if @held is not none { return }
  if @pin is some(pin) { aim_at(pin) } else { @cursor = none }
}

pub fn press_key(event: KeyEvent, layout: Layout) {
  if @held is not none or game.hunt is not none or event.alt or event.ctrl or event.meta { return }
  match event.key {
    "ArrowLeft" => nudge(-1, 0, layout)
    "ArrowRight" => nudge(1, 0, layout)
    "ArrowUp" => nudge(0, -1, layout)
    "ArrowDown" => nudge(0, 1, layout)
    " " | "Enter" => if not event.repeat {
      if game.is_editing { begin_stroke() } else { tap() }
    }
    else => return
  }

  if @cursor is some(pore) { paint([pore]) }
  event.prevent_default()
}

// The arrow keys make a stroke for as long as Space is held.
pub fn lift_key(event: KeyEvent) {
  if @held is none and event.key is " " | "Enter" and @gesture is :painting(_) { finish() }
}

fn begin_stroke() {
  show_cursor()
  if @gesture is :resting { @gesture = :painting([]) }
}

fn paint(brushed_pores: [Pore]) {
  :painting(pores) = @gesture else return
  @gesture = :painting(pores + brushed_pores.filter(pore => not pores.has(pore)))
  editor.note_excess(painted_design().1)
}

pub fn show_cursor() {
  if @cursor is none { @cursor = @level.food.first() else middle_pore }
}

pub fn cancel() {
  @gesture = :resting
  @held = none
  @refusal = none
  editor.forget_objection()
}

// Another tab can close this log in the middle of a gesture.
task drop_gesture_with_log {
  restart on game.puzzle.id

  cancel()
}

fn is_dragging() -> Bool { @gesture is :drawing(_) | :pruning(_) | :painting(_) }

fn finish() {
  if @gesture.change() is some(change) { game.change_network(change) }
  if @gesture is :painting(pores) { editor.apply(:stroke(@brush, pores)) }
  @gesture = :resting
}

fn tap() {
  pore = @cursor else return
  if @pin is not none {
    finish()
  } else if @tool == :prune {
    game.change_network(:prune_around(pore))
  } else {
    @refusal = none
    @gesture = :stretching(Thread(pore))
  }
}

fn nudge(right: Int, down: Int, layout: Layout) {
  show_cursor()
  from = @cursor else return
  (along, across) = if layout == :upright { (down, right) } else { (right, down) }
  aim_at(pore_at(column_of(from) + along, row_of(from) + across) else from)
}

fn aim_at(pore: Pore) {
  @cursor = pore
  if @pin is some(pin) { @gesture = :stretching(Thread(pin)) }
  if edit @gesture is :stretching(thread) { @refusal = thread.reach(pore, game.network) }
}

fn locate(event: PointerEvent) -> (Layout, Point) {
  layout = Layout(event.width, event.height)
  (layout, Point(event.x, event.y) * (layout.width() / event.width))
}

fn pore_under(event: PointerEvent) -> Pore {
  (layout, point) = locate(event)
  if game.is_editing { layout.nearest_pore(point) } else { pointed_pore(layout, point, @level) }
}
