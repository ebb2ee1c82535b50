// The logs that have two slugs, in the order that they're met. rules/level.stet explains the signs.
import ./handmade_log { HandmadeLog }

pub const logs: List<HandmadeLog> = [
  HandmadeLog(
    """
      . . . . . . . . . . . . . . .
       . . . . . ~ ~ ~ . . . . . . .
      . . . . . ~ ~ ~ ~ ~ . . . . .
       . . . . ~ . . . . m . . . . .
      . . . . f ~ ~ ~ . . . . . . .
       . . . . ~ . . . . M . . . . .
      . . . . . ~ ~ ~ ~ . . . . . .
       . . . . . . ~ ~ . . . . . . .
      . . . . . . . . . . . . . . .
      """,
    name: "Company",
    advice: "Two slugs plan their bites together. Now each mushroom needs three ways home.",
    growth: 42,
    slugs: 2,
  ),
  HandmadeLog(
    """
      . . . . . . . . . . . . . . .
       . . F ~ ~ . . . . . ~ ~ F . .
      . . . ~ ~ ~ . . . . ~ ~ . . .
       . . . . . M . . . M . . . . .
      . . # # . . . O . . . . # . .
       . # # . . . . . . . . # # . .
      . . # . . M ~ ~ . M . . # . .
       . . . . . . ~ f . . . . . . .
      . . . . . . . . . . . . . . .
      """,
    name: "Crossroads",
    advice: "Threads join wherever they meet, so neighbors can share their ways home.",
    growth: 58,
    slugs: 2,
  ),
  HandmadeLog(
    """
      . . . . . . . . . . . . . . .
       . # . . . m ~ ~ ~ m . . . # .
      . # # . ~ ~ . . . . ~ . . # #
       . # . ~ . . # . . . ~ ~ . . .
      . . . m . . # F . # . m . . .
       . . . ~ . . . . # # ~ . . . .
      . O . . ~ ~ . . . . ~ ~ . O .
       . . . . ~ m ~ ~ ~ m . . . . .
      . . . . . . . . . . . . . . .
      """,
    name: "Fairy Ring",
    advice: "A wheel is strong, but its spokes are dear.",
    growth: 70,
    slugs: 2,
  ),
  HandmadeLog(
    """
      ~ ~ . . . # # # # . . . . . .
       ~ f ~ . . # # # . . M . . . .
      . ~ ~ ~ . . . . . ~ ~ ~ ~ . .
       . . ~ ~ M . . . ~ ~ ~ ~ ~ . .
      . . . ~ ~ ~ . ~ ~ ~ . . m ~ .
       . M . . ~ ~ ~ ~ . . # . ~ ~ .
      . . . . . ~ ~ m . # # # . ~ ~
       # # . . . . . . # # # # . f ~
      # # # . . . . . # # # # . . ~
      """,
    name: "The Soft River",
    advice: "There's only so much room in the river. Threads on top of each other are one strand.",
    growth: 66,
    slugs: 2,
  ),
  HandmadeLog(
    """
      . . . . . O . . . . . . . . .
       . M . . . . ~ ~ O . . . M . .
      . . . O . ~ ~ m ~ . . O . . .
       . ~ ~ . . ~ O . ~ ~ . . . ~ .
      . ~ f ~ . . . . O . F . O ~ .
       . ~ ~ O . M . . . . . . ~ ~ .
      . . . . . . . O . ~ O . ~ m .
       . O . M . . . . m ~ ~ ~ ~ . .
      . . . . . O . . . . . . . . .
      """,
    name: "Gnarl",
    advice: "Count the gaps between the knots before you spend anything.",
    growth: 99,
    slugs: 2,
  ),
  HandmadeLog(
    """
      . . . # # . . ~ ~ ~ . . # . .
       . M . # . . ~ m ~ ~ . # # M .
      . . . # . ~ ~ . . ~ M . # . .
       . ~ . . M ~ . O . . . . # # .
      . ~ ~ . . . . O O . . F . . .
       . ~ f ~ . # . . . M . ~ ~ . .
      . . ~ ~ . # # F . . . ~ ~ m .
       . . . m ~ . . . . # . M ~ ~ .
      . . . . ~ ~ ~ . # # # . . . .
      """,
    name: "The Old Giant",
    advice: "Nine mushrooms, two slugs, and never quite enough growth.",
    growth: 84,
    slugs: 2,
  ),
]
