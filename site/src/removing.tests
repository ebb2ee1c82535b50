// Removing a made log, and whatever was meant for a log that another tab has removed.
import test_tabs { BrowserTab, css }
import ./player {
  begin_renaming, choose_made_log, drag_through, hold_through, link_to, made_logs, names_on_cards,
  open_game, open_tiny, remove, rename, standing, tiny_with, try_out,
}
import ./rules/samples { diamond, triangle }
import ./stored {
  miss_changes_since, open_renamed_unheard, open_with, save_of, store_text, stored_text,
}

with test_tabs

// Removes the log with that name, and then scores 124 in the one that Tiny's link opens.
fn replace_with_tiny(tab: BrowserTab, name: Str) {
  remove(tab, name)
  tab.visit(link_to(tiny_with(diamond)))
  drag_through(tab, triangle)
  expect try_out(tab) == "124"
}

test "a log is removed only after confirming, with its progress, and takes nothing from another" {
  set_time_limit(120s)
  tab = open_game()
  for elder in [diamond, triangle] {
    tab.visit(link_to(tiny_with(elder)))
    drag_through(tab, elder)
    _ = try_out(tab)
  }

  is_open = each(true, false)
  if is_open { choose_made_log(tab, 1) }
  tab.click("Choose a log")
  for (answer, left) in [("Cancel", 2), ("Remove", 1)] {
    tab.click(css("#made li:first-child .icon"))
    tab.click(answer)
    expect tab.count(css("#made li")) == left
  }

  tab.click("Close")
  for _ in 0..2 {
    expect standing(tab)[0] == if is_open { "1. First Light" } else { "Tiny" }
    tab.reload()
  }

  choose_made_log(tab, 1)
  expect standing(tab) == ["Tiny", "24 of 30", "124"]
  tab.visit(link_to(tiny_with(diamond)))
  expect standing(tab) == ["Tiny", "30 of 30", "122"]
  expect made_logs(tab) == ["Tiny, Par 124, 124, 3 stars", "Tiny, Par 122, 0 stars"]
}

test "when another tab removes the open log, First Light opens, and gets no move that was meant for it" {
  set_time_limit(120s)
  tab = open_with(save_of([tiny_with(diamond)]))
  drag_through(tab, [0, 1])
  (is_heard, is_drawing) = (each(true, false), each(true, false))
  if is_drawing { hold_through(tab, [1, 2]) }
  store_text(tab, "\{}", is_heard: is_heard)
  if is_drawing { tab.pointer_up() } else { tab.press("s") }
  expect standing(tab) == ["1. First Light", "30 of 30", "314"]
  expect stored_text(tab) == "\{}"
}

test "a card whose log was removed unheard brings it back under the name on the card" {
  set_time_limit(120s)
  tab = open_renamed_unheard()
  tab.reload()
  tab.click("Choose a log")
  store_text(tab, "\{}", is_heard: false)
  tab.click(css("#made .log-card"))
  expect standing(tab) == ["Acorn", "30 of 30", "122"]
    and made_logs(tab) == ["Acorn, Par 122, 0 stars"]
}

test "saving a name doesn't bring back a log that another tab has removed" {
  set_time_limit(120s)
  (first, second) = (open_tiny(), open_game())
  before = stored_text(first)
  begin_renaming(first, "Tiny")
  remove(second, "Tiny")
  if each(false, true) { miss_changes_since(first, before) }
  first.type("New name", "Acorn")
  first.click("Save")
  expect first.is_visible("That log was removed in another tab, so it couldn't be renamed.")
  first.click("Close")
  for tab in [first, second] {
    expect made_logs(tab).is_empty() and standing(tab)[0] == "1. First Light"
  }
}

test "a yes or a name for a log that's been removed leaves alone the one that its old link opened" {
  set_time_limit(120s)
  is_removal = each(true, false)
  first = open_game(address: link_to(tiny_with(diamond)))
  rename(first, "Tiny", "Acorn")
  first.click("Choose a log")
  first.click(if is_removal { "Remove Acorn" } else { "Rename Acorn" })
  second = open_game()
  replace_with_tiny(second, "Acorn")
  if is_removal {
    expect first.is_visible("Remove “Acorn”?")
    first.click("Remove")
  } else {
    first.type("New name", "Oak")
    first.click("Save")
    expect first.is_visible("That log was removed in another tab, so it couldn't be renamed.")
  }

  first.click("Close")
  for tab in [first, second] { expect made_logs(tab) == ["Tiny, Par 122, 124, 3 stars"] }
}

test "a move or a yes for a log that was removed unheard changes nothing in the save" {
  set_time_limit(120s)
  tab = open_game(address: link_to(tiny_with(diamond)))
  rename(tab, "Tiny", "Acorn")
  other = open_game(browser: "unheard")
  store_text(other, stored_text(tab))
  replace_with_tiny(other, "Acorn")
  store_text(tab, stored_text(other), is_heard: false)
  if each(true, false) { drag_through(tab, [0, 1]) } else { remove(tab, "Acorn") }

  expect standing(tab) == ["1. First Light", "30 of 30", "314"]
  expect stored_text(tab) == stored_text(other)
}

test "a yes still removes a log that another tab has only renamed" {
  set_time_limit(120s)
  first = open_game(address: link_to(tiny_with(diamond)))
  first.click("Choose a log")
  first.click("Remove Tiny")
  second = open_game()
  rename(second, "Tiny", "Acorn")
  first.click("Remove")
  first.click("Close")
  for tab in [first, second] { expect made_logs(tab).is_empty() }
}

test "a yes still removes a log that each of two tabs has renamed" {
  set_time_limit(120s)
  (first, second) = (open_tiny(), open_game())
  begin_renaming(first, "Tiny")
  first.type("New name", "Acorn")
  rename(second, "Tiny", "Oak")
  second.click("Choose a log")
  second.click("Remove Oak")
  first.click("Save")
  for tab in [first, second] { expect names_on_cards(tab) == ["Acorn"] }
  second.click("Remove")
  for tab in [first, second] { expect names_on_cards(tab).is_empty() }
}
