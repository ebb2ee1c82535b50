import test_tabs { css, role, wait }
import ./player {
  choose_log, drag_through, figures, log, lower_half, open_game, painted_alight, release_and_skip,
  upper_half,
}
import ./stored { open_with, store_text }

with test_tabs

test "each log keeps its own network, through a reload too" {
  tab = open_game()
  drag_through(tab, upper_half + lower_half)
  release_and_skip(tab)
  tab.click("Next log")
  expect tab.is_focused(log)
  expect figures(tab) == ["40 of 40", "0 of 4"] and tab.is_disabled("Undo")
  tab.reload()
  expect tab.texts(css("h2, #target")) == ["2. Two Larders", "407"]
  choose_log(tab, 1)
  expect figures(tab) == ["14 of 30", "3 of 3"]
}

test "a worse try doesn't replace the best" {
  tab = open_game()
  drag_through(tab, upper_half + lower_half)
  release_and_skip(tab)
  drag_through(tab, [64, 66])
  release_and_skip(tab)
  expect tab.texts(css("#points")) == ["310"] and tab.is_visible(role(:img, "2 of 3 stars"))
  tab.click("Choose a log")
  expect tab.texts(css("#log-1 .best")) == ["314"] and tab.count(css(".forest .earned")) == 3
}

test "leaving in the middle of a hunt calls it off, and the score stays with its own log" {
  tab = open_game()
  drag_through(tab, upper_half + lower_half)
  tab.click("Release the slug")
  choose_log(tab, 3)
  wait(5s)
  expect figures(tab) == ["54 of 54", "0 of 4"]
  tab.click("Choose a log")
  expect tab.count(css("#log-1 .earned")) == 3 and tab.count(css("#log-3 .earned")) == 0
}

test "two slugs break a loop, but not three separate ways home" {
  tab = open_game()
  choose_log(tab, 7)
  drag_through(tab, upper_half + lower_half)
  tab.click("Release the slugs")
  wait(6s)
  expect tab.is_visible("Chomp! The slugs put out 2 lights, which leaves 0 of 2 glowing.")
  drag_through(tab, [64, 69, 84])
  release_and_skip(tab)
  wait(2s)
  expect painted_alight(tab, [54, 84]) == [84] and tab.texts(css("#points")) == ["113"]
}

test "trying a wild log puts another on offer" {
  tab = open_game()
  choose_log(tab, 13)
  expect tab.texts(css("h2")) == ["13. Wild Log"]
  drag_through(tab, [0, 2])
  tab.click("Choose a log")
  expect tab.count(css(".forest li")) == 14
}

test "what another tab saves is grown by the rules, and can't be undone from here" {
  tab = open_game()
  drag_through(tab, upper_half)
  strand = `{"low":64,"high":65}`
  store_text(tab, `{"records":[[1,{"strands":[` + "{strand},{strand}" + `]}]]}`)
  expect figures(tab) == ["28 of 30", "0 of 3"] and tab.is_disabled("Undo")
}

test "a save that was edited by hand can't grow through a knot, or leap between pores" {
  tab = open_game()
  choose_log(tab, 4)

  // In The Narrows, 37 is beside 36, 51 is a knot beside it, and 38 is two steps away.
  for (high, growth_left) in [(37, 56), (51, 58), (38, 58)] {
    strand = `{"low":36,"high":` + "{high}" + `}`
    store_text(tab, `{"records":[[4,{"strands":[` + strand + `]}]]}`)
    expect figures(tab)[0] == "{growth_left} of 58"
  }
}

test "the game goes on when its save is damaged, or there's no room for one" {
  tab = open_with(`{"current":-4}`)
  tab.set_storage_full(true)
  drag_through(tab, upper_half)
  expect figures(tab) == ["22 of 30", "2 of 3"]
}

test "a thread that was undone stays undone after a reload" {
  tab = open_game()
  drag_through(tab, upper_half)
  drag_through(tab, lower_half)
  tab.click("Undo")
  tab.reload()
  expect figures(tab) == ["22 of 30", "2 of 3"]
}

test "a thread that was redone is still there after a reload" {
  tab = open_game()
  drag_through(tab, upper_half)
  tab.click("Undo")
  tab.click("Redo")
  tab.reload()
  expect figures(tab) == ["22 of 30", "2 of 3"]
}

test "choosing the log that's open goes back to growing, and keeps its Undo" {
  tab = open_game()
  drag_through(tab, upper_half)
  release_and_skip(tab)
  choose_log(tab, 1)
  expect figures(tab) == ["22 of 30", "2 of 3"] and not tab.is_disabled("Undo")
}

test "a verdict stands while a second tab hunts, and goes when that tab changes the network" {
  set_time_limit(120s)
  tab = open_game()
  drag_through(tab, upper_half)
  release_and_skip(tab)
  other = open_game()
  expect figures(other) == ["22 of 30", "2 of 3"]
  choose_log(other, 2)
  drag_through(other, [0, 2])
  release_and_skip(other)
  expect tab.texts(css("h2, #points")) == ["1. First Light", "0"]
  choose_log(other, 1)
  drag_through(other, lower_half)
  expect tab.count(css("#points")) == 0 and figures(tab) == ["14 of 30", "3 of 3"]
}
