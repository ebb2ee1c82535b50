// Trying the draft, and finishing it.
import test_tabs { css }
import ./player {
  choose_log, drag_through, figures, fork, link_to, made_logs, message, open_game, open_maker,
  paint, release_and_skip, ring, standing, tiny_with, try_out, try_tiny, type_growth,
}
import ./progress { Progress }
import ./puzzles/puzzle { MadeId }
import ./rules/design { Design }
import ./rules/lattice { Pore, strands_along }
import ./rules/samples { diamond, tiny, triangle }
import ./stored { miss_changes_since, saved, store, stored_text }

with test_tabs

type Alteration = rename | no_change | heartwood | knot | lean | two_slugs | undone_knot

test "a draft is finished with its best try, which outlasts a worse one and a reload" {
  set_time_limit(120s)
  tab = open_game()
  open_maker(tab)
  expect tab.is_disabled("Try it") and tab.is_disabled("Finish")
  expect try_tiny(tab, [64, 65]) == "0" and tab.is_disabled("Finish")
  drag_through(tab, diamond)
  expect standing(tab) == ["Tiny", "22 of 30"] and tab.is_disabled("Finish")
  tab.press("s")
  expect tab.is_disabled("Finish")
  tab.click("Skip")
  expect tab.texts(css("#points, .panel button")) == ["122", "Keep growing"]
  expect tab.count(css(".stars")) == 0 and tab.is_enabled("Finish")
  drag_through(tab, [0, 1])
  expect try_out(tab) == "120" and message(tab) == "Finish now, and your best try sets par at 122."
  tab.reload()
  open_maker(tab)
  tab.click("Finish")
  expect standing(tab) == ["Tiny", "30 of 30", "122"]
    and made_logs(tab) == ["Tiny, Par 122, 0 stars"]
  expect saved(tab).made.keys() == [MadeId(tiny_with(diamond))]
  drag_through(tab, [0, 1])
  release_and_skip(tab)
  tab.click("Elder's way")
  expect tab.texts(css("#points, #sum")) == ["122", "1 light × 100 + 22 growth saved"]
  open_maker(tab)
  expect saved(tab).draft == Progress {}.draft and tab.value("Name") == "My log"
  expect tab.is_disabled("Undo") and tab.is_disabled("Finish")
}

test "any edit but a new name forgets the best try, and the last network regrows as far as it can" {
  set_time_limit(120s)
  alteration = each(Alteration.all)
  tab = open_game()
  expect try_tiny(tab, diamond) == "122"
  tab.click("Edit")
  match alteration {
    :rename => tab.type("Name", "Small")
    :no_change => paint(tab, "Firm", [49, 50])
    :heartwood => paint(tab, "Heartwood", [49])
    :knot | :undone_knot => paint(tab, "Knot", [49])
    :lean => type_growth(tab, "5")
    :two_slugs => tab.click("Two slugs")
  }

  if alteration == :undone_knot { tab.click("Undo") }
  expect tab.is_enabled("Finish") == (alteration is :rename | :no_change)
  tab.click("Try it")
  expected: (List<Pore>, Text, Text) = match alteration {
    :heartwood => (diamond, "18 of 30", "118")
    :knot => ([50, 65, 64], "26 of 30", "0")
    :lean => ([64, 49, 50], "1 of 5", "0")
    :two_slugs => (diamond, "22 of 30", "0")
    else => (diamond, "22 of 30", "122")
  }

  (thread, left, points) = expected
  expect saved(tab).draft.record.strands == strands_along(thread) and figures(tab)[0] == left
  expect try_out(tab) == points and tab.is_enabled("Finish") == (points != "0")
  if points != "0" {
    tab.click("Finish")
    expect tab.texts(css("#target")) == [points]
  }
}

test "a draft that starts from First Light takes none of its progress, and leaves it all there" {
  set_time_limit(120s)
  tab = open_game()
  for thread in fork { drag_through(tab, thread) }
  expect try_out(tab) == "121"
  played = saved(tab).records
  tab.click("Choose a log")
  tab.click("Start from this log")
  tab.press("t")
  expect figures(tab) == ["30 of 30", "0 of 3"] and tab.is_disabled("Back to my best")
  for thread in ring { drag_through(tab, thread) }
  expect try_out(tab) == "314"
  tab.click("Finish")
  expect standing(tab) == ["My log", "30 of 30", "314"] and saved(tab).records == played
  choose_log(tab, 1)
  expect figures(tab)[0] == "21 of 30"
  tab.click("Choose a log")
  expect tab.texts(css("#log-1 .best")) == ["121"] and tab.count(css("#log-1 .earned")) == 1
  expect (tab.count(css("#log-13")), tab.count(css("#log-14"))) == (1, 0)
}

test "a log that's finished in one tab and one that's received in another are both kept" {
  set_time_limit(120s)
  (maker, friend) = (open_game(), open_game())
  expect try_tiny(maker, diamond) == "122"
  before = stored_text(maker)
  friend.visit(link_to(tiny_with(triangle)))
  if each(false, true) { miss_changes_since(maker, before) }
  maker.click("Finish")
  for tab in [maker, friend] {
    tab.reload()
    expect made_logs(tab) == ["Tiny, Par 124, 0 stars", "Tiny, Par 122, 0 stars"]
  }
}

test "finishing a log that's already there keeps its progress" {
  set_time_limit(120s)
  tab = open_game(address: link_to(tiny_with(diamond)))
  drag_through(tab, triangle)
  expect try_out(tab) == "124" and try_tiny(tab, diamond.reversed()) == "122"
  tab.click("Finish")
  expect standing(tab)[1] == "24 of 30" and made_logs(tab) == ["Tiny, Par 122, 124, 3 stars"]
}

test "a try follows another tab's edit, and ends if that tab finishes the draft" {
  set_time_limit(120s)
  tab = open_game()
  expect try_tiny(tab, diamond) == "122"
  var theirs = saved(tab)
  is_finished = each(false, true)
  if is_finished {
    _ = theirs.finish_draft()
  } else {
    theirs.keep_design(Design { ..tiny(), growth: 5 })
  }

  store(tab, theirs, is_heard: false)
  if each(false, true) { tab.click("Finish") } else { drag_through(tab, [0, 1]) }
  expect saved(tab) == theirs and tab.is_disabled("Finish")
  if is_finished {
    expect message(tab) == "This log is missing food and a mushroom."
  } else {
    expect figures(tab)[0] == "1 of 5"
  }
}

test "random use of the maker and a made log never makes the page panic" {
  set_time_limit(180s)
  tab = open_game(address: link_to(tiny_with(triangle)))
  expect try_tiny(tab, diamond) == "122"
  if each(false, true) { tab.click("Edit") }
  tab.run_random_steps(40)
}
