// The page as a whole.
import test_tabs { css, open_tab }
import ./player { drag_through, open_game }

with test_tabs

test "the page opens on the first log" {
  expect open_tab("/").texts(css("h2")) == ["1. First Light"]
}

test "the legend gives each wood's price" {
  expect open_tab("/").texts(css(".legend li"))
    == ["soft 1", "firm 2", "heartwood 4", "knot blocks"]
}

test "the help opens by its key, and the game's keys rest until it's closed" {
  tab = open_tab("/")
  tab.press("?")
  expect tab.is_visible("Survive")
  tab.press("p")
  tab.press("escape")
  expect not tab.is_visible("Survive") and tab.attribute("Prune", "aria-pressed") == "false"
}

test "muting is remembered" {
  tab = open_tab("/")
  expect tab.attribute("Mute", "aria-pressed") == "false"
  tab.click("Mute")
  tab.reload()
  expect tab.attribute("Mute", "aria-pressed") == "true"
}

test "random use never makes the page panic" {
  set_time_limit(120s)
  tab = open_game()
  drag_through(tab, [64, 70])
  tab.run_random_steps(40)
}
