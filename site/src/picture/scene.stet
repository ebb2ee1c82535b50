// Puts together all that's painted over the wood in one frame.
import ../rules/lattice { Pore }
import ../rules/network { Network }
import ./brush { Pen, ring }
import ./landmarks { paint_food, paint_mushroom }
import ./layout { Layout }
import ./light { Light }
import ./strands { paint_strands }

pub data Scene { network: Network, cursor: Pore?, is_refused: Bool }

pub fn paint_scene(pen: Pen, layout: Layout, scene: Scene, light: Light, seconds: F64) {
  level = scene.network.level
  paint_strands(pen, layout, scene.network.strands, light, seconds)
  for patch in level.food { paint_food(pen, layout.spot(patch), seconds) }
  for pore in level.mushrooms {
    paint_mushroom(pen, layout.spot(pore), light.glow[pore], seconds)
  }

  if scene.cursor is some(pore) {
    radius = if level.is_landmark(pore) { 0.6 } else { 0.24 }
    ring(
      pen,
      layout.spot(pore),
      radius,
      0.035,
      if scene.is_refused { "#ff7a5c" } else { "#e6efe4cc" },
    )
  }
}
