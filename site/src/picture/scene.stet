// Puts together all that's painted over the wood in one frame.
import ../hunt { Hunt }
import ../rules/lattice { Pore, Strand }
import ../rules/network { Network }
import ./brush { Pen, disc, line, ring }
import ./landmarks { paint_food, paint_mushroom }
import ./layout { Layout, Point }
import ./light { Light }
import ./slugs { paint_hunt }
import ./strands { paint_strands, paint_stumps }

pub data Scene {
  network: Network,
  hunt: Hunt? = none,
  shows_how: Bool = false,
  pin: Pore? = none,
  cursor: Pore? = none,
  is_cursor_red: Bool = false,
}

pub fn Scene.bites(self) -> List<Strand> { @hunt?.bites_so_far() else [] }

pub fn paint_scene(pen: Pen, layout: Layout, scene: Scene, light: Light, seconds: F64) {
  level = scene.network.level
  bites = scene.bites()
  unbroken = scene.network.strands.filter(strand => not bites.has(strand))
  paint_strands(pen, layout, unbroken, light, seconds)
  for bite in bites { paint_stumps(pen, layout, bite, light) }
  if scene.shows_how {
    paint_how(pen, layout.spot(level.food[0]), layout.spot(level.mushrooms[0]), seconds)
  }

  for patch in level.food { paint_food(pen, layout.spot(patch), seconds) }
  for pore in level.mushrooms {
    paint_mushroom(pen, layout, layout.spot(pore), light.glow[pore], seconds)
  }

  if scene.pin is some(pin) { disc(pen, layout.spot(pin), 0.13, "#ffffff") }
  if scene.hunt is some(hunt) {
    paint_hunt(pen, layout, scene.network, hunt, seconds)
  } else if scene.cursor is some(pore) {
    radius = if level.is_landmark(pore) { 0.6 } else { 0.24 }
    ring(
      pen,
      layout.spot(pore),
      radius,
      0.035,
      if scene.is_cursor_red { "#ff7a5c" } else { "#e6efe4cc" },
    )
  }
}

// A ghostly finger shows a newcomer how to drag.
fn paint_how(pen: Pen, from: Point, to: Point, seconds: F64) {
  finger = from.toward(to, min(0.6 * (seconds % 2.4), 1.0))
  line(pen, [from, finger], 0.06, "rgb(230 239 228 / 0.3)")
  disc(pen, finger, 0.16, "rgb(230 239 228 / 0.8)")
  ring(pen, finger, 0.28, 0.03, "rgb(230 239 228 / 0.5)")
}
