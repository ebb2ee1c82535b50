// What the page does when there's no room to save.
import test_tabs { BrowserTab }
import ./player {
  choose_log, drag_through, made_logs, make_tiny, open_game, saved_strands, standing, try_out,
}
import ./rules/lattice { strands_along }
import ./rules/samples { diamond, triangle }

with test_tabs

const warning = "Your changes couldn't be saved on this device."

test "a move that isn't saved is told, though the last warning was dismissed" {
  tab = open_game()
  tab.set_storage_full(true)
  drag_through(tab, [0, 1])
  tab.click("Dismiss")
  expect not tab.is_visible(warning)
  drag_through(tab, [1, 2])
  expect tab.is_visible(warning)
}

test "once there's room a finished log is kept, whether or not another tab has saved meanwhile" {
  set_time_limit(120s)
  has_second_tab = each(true, false)
  tab = open_game()
  tab.set_storage_full(true)
  drag_through(tab, [0, 1])
  tab.click("Dismiss")
  drag_through(tab, [1, 2])
  tab.set_storage_full(false)
  if has_second_tab {
    second = open_game()
    drag_through(second, [120, 121])
    second.close()
  }

  make_tiny(tab)
  tab.click("Try it")
  drag_through(tab, diamond)
  _ = try_out(tab)
  tab.click("Finish")
  drag_through(tab, triangle)
  expect try_out(tab) == "124"
  tab.reload()
  expect standing(tab)[0] == "Tiny" and made_logs(tab) == ["Tiny, Par 122, 124, 3 stars"]
  choose_log(tab, 1)
  expect saved_strands(tab) == strands_along(if has_second_tab { [120, 121] } else { [0, 1, 2] })
}
