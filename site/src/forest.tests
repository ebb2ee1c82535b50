// Going from log to log, and what each of them keeps.
import test_tabs { css, role, wait }
import ./player {
  choose_log, drag_through, figures, log, lower_half, open_game, painted_alight, release_and_skip,
  upper_half,
}

with test_tabs

test "each log keeps its own network, through a reload too" {
  tab = open_game()
  drag_through(tab, upper_half + lower_half)
  release_and_skip(tab)
  tab.click("Next log")
  expect tab.is_focused(log)
  expect figures(tab) == ["40 of 40", "0 of 4"] and tab.is_disabled("Undo")
  tab.reload()
  expect tab.texts(css("h2, #target")) == ["2. Two Larders", "407"]
  choose_log(tab, 1)
  expect figures(tab) == ["14 of 30", "3 of 3"]
}

test "a worse try doesn't replace the best" {
  tab = open_game()
  drag_through(tab, upper_half + lower_half)
  release_and_skip(tab)
  drag_through(tab, [64, 66])
  release_and_skip(tab)
  expect tab.texts(css("#points")) == ["310"] and tab.is_visible(role(:img, "2 of 3 stars"))
  tab.click("Choose a log")
  expect tab.texts(css("#log-1 .best")) == ["314"] and tab.count(css(".forest .earned")) == 3
}

test "leaving in the middle of a hunt calls it off, and the score stays with its own log" {
  tab = open_game()
  drag_through(tab, upper_half + lower_half)
  tab.click("Release the slug")
  choose_log(tab, 3)
  wait(5s)
  expect figures(tab) == ["54 of 54", "0 of 4"]
  tab.click("Choose a log")
  expect tab.count(css("#log-1 .earned")) == 3 and tab.count(css("#log-3 .earned")) == 0
}

test "two slugs break a loop, but not three separate ways home" {
  tab = open_game()
  choose_log(tab, 7)
  drag_through(tab, upper_half + lower_half)
  tab.click("Release the slugs")
  wait(6s)
  expect tab.is_visible("Chomp! The slugs put out 2 lights, which leaves 0 of 2 glowing.")
  drag_through(tab, [64, 69, 84])
  release_and_skip(tab)
  wait(2s)
  expect painted_alight(tab, [54, 84]) == [84] and tab.texts(css("#points")) == ["113"]
}

test "trying a wild log puts another on offer" {
  tab = open_game()
  choose_log(tab, 13)
  expect tab.texts(css("h2")) == ["13. Wild Log"]
  drag_through(tab, [0, 2])
  tab.click("Choose a log")
  expect tab.count(css(".forest li")) == 14
}

test "a thread that was undone stays undone after a reload" {
  tab = open_game()
  drag_through(tab, upper_half)
  drag_through(tab, lower_half)
  tab.click("Undo")
  tab.reload()
  expect figures(tab) == ["22 of 30", "2 of 3"]
}

test "a thread that was redone is still there after a reload" {
  tab = open_game()
  drag_through(tab, upper_half)
  tab.click("Undo")
  tab.click("Redo")
  tab.reload()
  expect figures(tab) == ["22 of 30", "2 of 3"]
}

test "choosing the log that's open goes back to growing, and keeps its Undo" {
  tab = open_game()
  drag_through(tab, upper_half)
  release_and_skip(tab)
  choose_log(tab, 1)
  expect figures(tab) == ["22 of 30", "2 of 3"] and not tab.is_disabled("Undo")
}
