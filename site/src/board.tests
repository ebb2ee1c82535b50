import test_tabs { wait }
import ./player { choose_log, open_game, painted_wood }

with test_tabs

test "each log's own wood is painted where it's charged for, lying or upright" {
  tab = open_game(width: each(1000, 500), height: 900)
  choose_log(tab, 12)
  wait(300ms)
  expect painted_wood(tab, 92) == :soft
  expect painted_wood(tab, 64) == :firm
  expect painted_wood(tab, 95) == :heartwood
  expect painted_wood(tab, 52) == :knot
}
