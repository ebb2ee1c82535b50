// The page as a whole.
import test_tabs { css, open_tab, role, wait }
import ./player { drag_through, figures, message, open_game, ring }

with test_tabs

test "the page opens on the first log" {
  expect open_tab("/").texts(css("h2")) == ["1. First Light"]
}

test "the first game in README.md goes as it says" {
  set_time_limit(120s)
  tab = open_game()
  expect tab.texts(css("#growth, #glowing, #target")) == ["30 of 30", "0 of 3", "314"]
  drag_through(tab, ring[0])
  expect figures(tab) == ["22 of 30", "2 of 3"]
  tab.click("Release the slug")
  wait(6s)
  expect message(tab) == "Chomp! The slug put out 2 lights, which leaves 0 of 3 glowing."
  expect tab.texts(css("#points")) == ["0"]
  tab.click("Keep growing")
  drag_through(tab, ring[1])
  expect figures(tab) == ["14 of 30", "3 of 3"]
  tab.click("Release the slug")
  wait(6s)
  expect tab.texts(css("#points, #sum")) == ["314", "3 lights × 100 + 14 growth saved"]
  expect tab.is_visible(role(:img, "3 of 3 stars")) and tab.is_visible("Next log")
}

test "the legend gives each wood's price" {
  expect open_tab("/").texts(css(".legend li"))
    == ["soft 1", "firm 2", "heartwood 4", "knot blocks"]
}

test "the help opens by its key, and the game's keys rest until it's closed" {
  tab = open_tab("/")
  tab.press("?")
  expect tab.is_visible("Survive")
  tab.press("p")
  tab.press("escape")
  expect not tab.is_visible("Survive") and tab.attribute("Prune", "aria-pressed") == "false"
}

test "muting is remembered" {
  tab = open_tab("/")
  expect tab.attribute("Mute", "aria-pressed") == "false"
  tab.click("Mute")
  tab.reload()
  expect tab.attribute("Mute", "aria-pressed") == "true"
}

test "random use never makes the page panic" {
  set_time_limit(120s)
  tab = open_game()
  drag_through(tab, [64, 70])
  tab.run_random_steps(40)
}
