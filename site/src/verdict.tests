// The slugs' visit, and the result that follows it.
import test_tabs { css, role, wait }
import ./player {
  color_at, drag_over, drag_through, figures, hold_through, layout_of, link_to, log, lower_half,
  open_game, painted_alight, release_and_skip, tiny_with, upper_half,
}
import ./rules/lattice { joining }
import ./rules/samples { diamond, triangle }
import ./stored { saved_strands }

with test_tabs

test "the slug cuts the thread that feeds two mushrooms, and leaves the one that feeds one" {
  tab = open_game()
  drag_through(tab, [64, 95, 97])
  drag_through(tab, upper_half)
  tab.click("Release the slug")
  wait(2s)
  expect tab.texts(css(".message")) == ["The slug is studying your network."]
  expect painted_alight(tab, [38, 70, 97]) == [38, 70, 97]
  wait(4s)
  expect painted_alight(tab, [38, 70, 97]) == [97]
  expect tab.texts(css(".message"))
    == ["Chomp! The slug put out 2 lights, which leaves 1 of 3 glowing."]
  expect tab.texts(css("#points, #sum")) == ["118", "1 light × 100 + 18 growth saved"]
  expect tab.is_visible(role(:img, "1 of 3 stars"))
}

test "a loop survives, and the picture has a gap where it was bitten" {
  tab = open_game()
  drag_through(tab, upper_half + lower_half)
  release_and_skip(tab)
  wait(2s)
  expect painted_alight(tab, [38, 70, 97]) == [38, 70, 97]
  expect color_at(tab, layout_of(tab).middle(joining(35, 36))).a < 150
  expect color_at(tab, layout_of(tab).middle(joining(98, 99))).a == 255
  expect tab.texts(css("#points, #comparison")) == ["314", "You've matched the elder fungus."]
  expect tab.is_visible(role(:img, "3 of 3 stars"))
}

test "a network that feeds nothing scores nothing, and an empty one can't be tried" {
  tab = open_game()
  tab.press("s")
  expect tab.is_disabled("Release the slug")
  drag_through(tab, [38, 39, 70])
  release_and_skip(tab)
  expect tab.texts(css("#points, #sum")) == ["0", "A dark log scores nothing."]
  expect tab.is_visible("No mushroom was joined to food, so there was no light to put out.")
}

test "nothing grows while the slug is out, and the network is whole again afterward" {
  tab = open_game()
  drag_through(tab, upper_half)
  hold_through(tab, lower_half)
  tab.press("s")
  tab.pointer_up()
  drag_through(tab, lower_half)
  tab.click("Skip")
  expect tab.texts(css("#points")) == ["0"]
  tab.click("Keep growing")
  expect tab.is_focused(log)
  expect figures(tab) == ["22 of 30", "2 of 3"]
}

test "no key grows, prunes or undoes, while the slug is out or its verdict is up" {
  tab = open_game()
  drag_through(tab, upper_half)
  tab.press("s")
  if each(false, true) { tab.click("Skip") }
  tab.focus(log)
  for key in ["space", "right", "space", "p", "left", "space", "ctrl+z"] { tab.press(key) }
  if tab.is_visible("Skip") { tab.click("Skip") }
  tab.click("Keep growing")
  expect figures(tab) == ["22 of 30", "2 of 3"]
}

test "drawing on the log after a verdict goes back to growing" {
  tab = open_game()
  drag_through(tab, upper_half)
  release_and_skip(tab)
  drag_through(tab, lower_half)
  expect figures(tab) == ["14 of 30", "3 of 3"]
}

test "someone who asks for less motion gets the verdict at once" {
  tab = open_game()
  tab.set_reduced_motion(true)
  drag_through(tab, upper_half + lower_half)
  tab.click("Release the slug")
  expect tab.texts(css("#points")) == ["314"]
}

test "the elder's network can be looked at, but doesn't become the player's" {
  tab = open_game()
  drag_through(tab, upper_half)
  release_and_skip(tab)
  tab.click("Elder's way")
  expect tab.texts(css("#points, #comparison")) == ["314", "You scored 0."]
  expect tab.is_visible(role(:img, "3 of 3 stars"))
  expect tab.is_visible("This is the elder's network. Yours is as you left it.")
  wait(2s)
  expect painted_alight(tab, [38, 70, 97]) == [38, 70, 97]
  tab.click("Keep growing")
  wait(2s)
  expect painted_alight(tab, [38, 70, 97]) == [38, 70]
  expect figures(tab) == ["22 of 30", "2 of 3"]
}

test "a press on the elder's way goes back to growing, and prunes the player's own strand" {
  set_time_limit(120s)
  tab = open_game(address: link_to(tiny_with(diamond)))
  drag_through(tab, triangle)
  tab.click("Prune")
  release_and_skip(tab)
  tab.click("Elder's way")
  drag_over(tab, [layout_of(tab).middle(joining(49, 65))])
  expect figures(tab)[0] == "26 of 30" and saved_strands(tab) == [joining(64, 49), joining(65, 64)]
  expect tab.texts(css("#best-score")) == ["124 points"]
  tab.click("Undo")
  expect figures(tab)[0] == "24 of 30"
}
