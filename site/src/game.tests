// What this tab does about the saves that another tab makes.
import test_tabs
import ./player { drag_through, figures, hold_through, open_game, upper_half }

with test_tabs

test "shears that are held while another tab saves don't wipe out its thread" {
  tab = open_game()
  drag_through(tab, upper_half)
  tab.press("p")
  hold_through(tab, [130, 131])
  tab.store(:local, "progress", `{"records":[[1,{"strands":[{"low":64,"high":65}]}]]}`)
  tab.pointer_up()
  expect figures(tab) == ["28 of 30", "0 of 3"]
}
