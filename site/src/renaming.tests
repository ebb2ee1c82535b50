// Giving a made log a new name.
import test_tabs { css }
import ./player {
  begin_renaming, choose_log, choose_made_log, copied_link, drag_through, finish_like_tiny,
  hold_through, made_logs, names_on_cards, open_game, open_tiny, release_and_skip, rename, standing,
  try_out,
}
import ./rules/lattice { strands_along }
import ./rules/samples { diamond, triangle }
import ./stored { miss_changes_since, saved_strands, stored_text }

with test_tabs

test "a renamed log stays open, and keeps its network, Undo, best, stars and elder" {
  set_time_limit(120s)
  tab = open_tiny()
  drag_through(tab, triangle)
  expect try_out(tab) == "124"
  drag_through(tab, [0, 1])
  begin_renaming(tab, "Tiny")
  expect tab.value("New name") == "Tiny"
  tab.type("New name", "Acorn")
  tab.press("enter")
  expect tab.texts(css("#open-log, #made strong")) == ["Acorn", "Acorn"]
  expect tab.is_visible("Copy link to Acorn") and tab.is_visible("Remove Acorn")
  tab.click("Close")
  expect made_logs(tab) == ["Acorn, Par 122, 124, 3 stars"]
  expect standing(tab) == ["Acorn", "22 of 30", "122"]
  tab.click("Undo")
  expect standing(tab) == ["Acorn", "24 of 30", "122"]
  tab.click("Clear the log")
  tab.reload()
  expect standing(tab) == ["Acorn", "30 of 30", "122"]
  tab.click("Back to my best")
  expect saved_strands(tab) == strands_along(triangle)
  release_and_skip(tab)
  tab.click("Elder's way")
  expect tab.texts(css("#points, #sum")) == ["122", "1 light × 100 + 22 growth saved"]
}

test "a renamed log's link has its new name, and each browser names it for itself" {
  set_time_limit(120s)
  tab = open_tiny()
  drag_through(tab, triangle)
  expect try_out(tab) == "124"
  rename(tab, "Tiny", "Acorn")
  if each(false, true) {
    tab.click("Choose a log")
    tab.click("Copy link to Acorn")
  } else {
    tab.click("Copy link")
  }

  address = copied_link(tab)
  friend = open_game(browser: "friend's", address: address)
  expect standing(friend) == ["Acorn", "30 of 30", "122"]
  expect friend.texts(css("#best-score")) == ["none yet"]
  rename(friend, "Acorn", "From home")
  expect made_logs(friend) == ["From home, Par 122, 0 stars"]
  tab.reload()
  expect standing(tab)[0] == "Acorn"
  choose_log(tab, 1)
  tab.visit(address)
  expect standing(tab) == ["Acorn", "24 of 30", "122"]
  expect made_logs(tab) == ["Acorn, Par 122, 124, 3 stars"]
}

test "a renamed log keeps its place and isn't opened, and only made logs can be renamed" {
  set_time_limit(180s)
  tab = open_game()
  finish_like_tiny(tab, "One", diamond)
  finish_like_tiny(tab, "Two", triangle)
  finish_like_tiny(tab, "Three", diamond, growth: "31")
  choose_log(tab, 1)
  rename(tab, "Two", "Zed")
  for _ in 0..2 {
    expect standing(tab)[0] == "1. First Light"
    expect made_logs(tab)
      == ["One, Par 122, 0 stars", "Zed, Par 124, 0 stars", "Three, Par 123, 0 stars"]
    tab.reload()
  }

  choose_made_log(tab, 1)
  for next in ["Zed", "Three"] {
    drag_through(tab, [0, 1])
    release_and_skip(tab)
    tab.click("Next log")
    expect standing(tab)[0] == next
  }

  tab.click("Choose a log")
  expect tab.count(css("button", text: "Rename")) == 3
  expect tab.count(css("#made button", text: "Rename")) == 3
}

test "a name that can't be used is refused with a sentence, and another can be typed" {
  set_time_limit(120s)
  tab = open_tiny()
  finish_like_tiny(tab, "Twin", diamond)
  save = stored_text(tab)
  begin_renaming(tab, "Tiny")
  for (typed, sentence) in [
    ("", "A log needs a name, with more than spaces in it."),
    ("   ", "A log needs a name, with more than spaces in it."),
    ("a".repeat(31)[..], "A name has at most 30 characters."),
    ("Twin", "You already have this very log under that name. Choose another."),
  ] {
    tab.type("New name", typed)
    expect tab.texts(css("#name-refusal")) == [""]
    tab.click("Save")
    expect tab.texts(css("#name-refusal")) == [sentence] and tab.is_focused("New name")
    expect tab.value("New name") == typed and stored_text(tab) == save
  }

  tab.type("New name", "Acorn")
  tab.click("Save")
  expect names_on_cards(tab) == ["Acorn", "Twin"]
}

test "Escape, Cancel, a click outside or the same name changes nothing, and leaves the forest floor open" {
  set_time_limit(120s)
  tab = open_tiny()
  save = stored_text(tab)
  tab.click("Choose a log")
  for way in ["escape", "Cancel", "outside", "Save"] {
    tab.click("Rename Tiny")
    expect tab.value("New name") == "Tiny"
    if way != "Save" { tab.type("New name", "Acorn") }
    match way {
      "escape" => tab.press(way)
      "outside" => {
        tab.point_at(css(".renaming"), -250.0, 0.0)
        tab.pointer_down()
        tab.pointer_up()
      }
      else => tab.click(way)
    }

    expect tab.count(css("dialog")) == 1 and tab.is_focused("Rename Tiny")
    expect names_on_cards(tab) == ["Tiny"] and stored_text(tab) == save
  }
}

test "any name within the maker's rules shows just as it's typed, through a reload too" {
  set_time_limit(120s)
  tab = open_tiny()
  name = each("🍄".repeat(30), `<b>Zoë's</b> & 100% "rot" #1?`)
  rename(tab, "Tiny", name)
  for _ in 0..2 {
    expect standing(tab)[0] == name and made_logs(tab) == ["{name}, Par 122, 0 stars"]
    tab.reload()
  }
}

test "a log can be renamed by keyboard alone, and the letters set off no shortcut" {
  set_time_limit(120s)
  tab = open_tiny()
  drag_through(tab, triangle)
  expect try_out(tab) == "124"
  drag_through(tab, [0, 1])
  tab.press("l")
  for _ in 0..30 {
    if not tab.is_focused("Rename Tiny") { tab.press("tab") }
  }

  tab.press("enter")
  for letter in "Big slug pool?".chars {
    tab.press(if letter == ' ' { "space" } else { "{letter}" })
  }

  tab.press("enter")
  expect tab.is_focused("Rename Big slug pool?")
  tab.press("escape")
  expect standing(tab) == ["Big slug pool?", "22 of 30", "122"]
  expect tab.attribute("Grow", "aria-pressed") == "true"
}

test "another tab stays in a renamed log, and its try counts there, whether or not it heard" {
  set_time_limit(120s)
  (first, second) = (open_tiny(), open_game())
  before = stored_text(first)
  rename(first, "Tiny", "Acorn")
  expect standing(second)[0] == "Acorn"
  if each(false, true) {
    miss_changes_since(second, before)
    expect standing(second)[0] == "Tiny"
  }

  drag_through(second, triangle)
  expect try_out(second) == "124" and standing(second)[0] == "Acorn"
  for tab in [first, second] {
    tab.reload()
    expect made_logs(tab) == ["Acorn, Par 122, 124, 3 stars"]
  }
}

test "a tab that missed a renaming doesn't take a newer log with the old name for its own" {
  set_time_limit(120s)
  (first, second) = (open_tiny(), open_game())
  before = stored_text(first)
  rename(first, "Tiny", "Acorn")
  finish_like_tiny(first, "Tiny", diamond)
  expect standing(first)[0] == "Tiny"
  miss_changes_since(second, before)
  drag_through(second, triangle)
  expect try_out(second) == "124"
  expect made_logs(second) == ["Acorn, Par 122, 124, 3 stars", "Tiny, Par 122, 0 stars"]
}

test "a renaming ends neither a verdict, nor another tab's thread or Undo" {
  set_time_limit(120s)
  (first, second) = (open_tiny(), open_game())
  drag_through(second, triangle)
  release_and_skip(first)
  hold_through(second, [0, 1])
  rename(first, "Tiny", "Acorn")
  expect first.texts(css("h2, #points")) == ["Acorn", "124"]
  second.pointer_up()
  expect standing(second) == ["Acorn", "22 of 30", "122"]
  for _ in 0..2 { second.click("Undo") }
  expect standing(second) == ["Acorn", "30 of 30", "122"]
}

test "of two tabs that rename a log the later wins" {
  set_time_limit(120s)
  (first, second) = (open_tiny(), open_game())
  begin_renaming(first, "Tiny")
  first.type("New name", "Acorn")
  rename(second, "Tiny", "Oak")
  second.click("Choose a log")
  first.click("Save")
  for tab in [first, second] { expect names_on_cards(tab) == ["Acorn"] }
}
