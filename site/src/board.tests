import test_tabs { BrowserTab, css, wait }
import ./picture/layout { Point }
import ./player { choose_log, layout_of, open_game, pixel_at }
import ./rules/lattice { Pore }
import ./rules/level { Wood }

with test_tabs

// Tells a wood by its color, just beside the pore.
fn painted_wood(tab: BrowserTab, pore: Pore) -> Wood {
  pixel = pixel_at(tab, layout_of(tab).spot(pore) + Point(0.1, 0.1))
  color = tab.color_at(css("canvas[aria-hidden]"), pixel.x, pixel.y)
  if color.r < 15 { return :knot }
  if color.r > 2 * color.g { return :heartwood }
  if color.g > 40 { :soft } else { :firm }
}

test "each log's own wood is painted where it's charged for, lying or upright" {
  tab = open_game(width: each(1000, 500), height: 900)
  choose_log(tab, 12)
  wait(300ms)
  expect painted_wood(tab, 92) == :soft
  expect painted_wood(tab, 64) == :firm
  expect painted_wood(tab, 95) == :heartwood
  expect painted_wood(tab, 52) == :knot
}
