// The logs that have one slug, in the order that they're met. rules/level.stet explains the signs.
import ./handmade_log { HandmadeLog }

pub const logs: List<HandmadeLog> = [
  HandmadeLog(
    """
      . . . . . . . . . . . . . . .
       . . . . . ~ ~ ~ . . . . . . .
      . . . . ~ ~ ~ ~ m ~ . . . . .
       . . . ~ ~ . . . ~ ~ . . . . .
      . . . . f . . . . . m . . . .
       . . . ~ ~ . . . . ~ ~ . . . .
      . . . . . ~ ~ m ~ ~ ~ . . . .
       . . . . . ~ ~ ~ . . . . . . .
      . . . . . . . . . . . . . . .
      """,
    name: "First Light",
    advice: "The slug gets one bite. A loop gives every mushroom a second way home.",
    growth: 30,
  ),
  HandmadeLog(
    """
      . . . . . . . . . . . . . . .
       . . . ~ ~ ~ . . . . . . ~ ~ .
      . . ~ ~ m ~ ~ . . . M . . ~ .
       . ~ ~ . . . ~ . . . . . . . .
      . ~ ~ . . . . ~ . . . . . . .
       . f . . . . . ~ . . . . . F .
      . . . . . . . m ~ ~ ~ M . . .
       . . . . . . ~ ~ ~ ~ . . . . .
      . . . . . . . . . . . . . . .
      """,
    name: "Two Larders",
    advice: "Any food will do. A thread that's fed from both ends needs no loop.",
    growth: 40,
  ),
  HandmadeLog(
    """
      . . . . ~ ~ ~ ~ ~ ~ . . . . .
       . . ~ ~ ~ . . . ~ ~ M . . . .
      . . ~ M . # # # # . . . . . .
       . ~ . . # # # # # . . . . . .
      . . F . . # # # # # . . M . .
       . . . . # # # # # . . ~ ~ . .
      . . . ~ . . # # # . . ~ ~ . .
       . . . ~ ~ . . . . M ~ ~ . . .
      . . . . ~ ~ ~ ~ ~ ~ . . . . .
      """,
    name: "Heartwood",
    advice: "Red heartwood costs four times what soft wood does. The long way may be the short way.",
    growth: 54,
  ),
  HandmadeLog(
    """
      . . . . . . . O . . . . . . .
       . ~ ~ . . . . O . . ~ ~ M . .
      . ~ m ~ . . . . . . ~ . . . .
       . ~ . . . . O O . M . . . . .
      . . . . F . . O . . . O . ~ .
       . . . . . . O O . . . O . m .
      . . . M . . . . ~ ~ . . ~ ~ .
       . . ~ ~ ~ ~ ~ ~ ~ ~ m ~ ~ . .
      . . . . . . . O . . . . . . .
      """,
    name: "The Narrows",
    advice: "Nothing grows through a knot, and the slug loves a bottleneck.",
    growth: 58,
  ),
  HandmadeLog(
    """
      . . . . . . . . . . . ~ ~ . .
       . M . . # # . M . . ~ ~ m ~ .
      . . . . . # . ~ ~ . . # ~ ~ .
       . ~ F . . . ~ ~ . . # # . . .
      . ~ ~ . . M ~ . O . . . . F .
       . ~ . # . . . . . M . . . . .
      . ~ ~ # # . . . . ~ ~ # . . .
       . ~ m . . . . F ~ ~ . . M . .
      . . ~ ~ ~ ~ ~ . . . . . . . .
      """,
    name: "Three Larders",
    advice: "Which mushroom should eat from where? Separate networks are fine.",
    growth: 60,
  ),
  HandmadeLog(
    """
      . . . # . . . . . . . # # . .
       . M # # . ~ ~ M . . # # . M .
      . . # # . ~ ~ . . . . # # . .
       # # # . M ~ . . O . . . # # #
      . . . . . . . F . . ~ m . . .
       . ~ ~ . . O . . . ~ ~ ~ . . .
      . ~ m ~ . . . . . ~ . . . . .
       . ~ ~ ~ ~ . M . . . # . M . .
      . . . . . . . . . # # . . . .
      """,
    name: "Lean Season",
    advice: "Growth is scarce here. You may have to leave some mushrooms in the dark.",
    growth: 47,
  ),
]
