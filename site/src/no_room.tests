// What the page does when there's no room to save.
import json
import test_tabs { BrowserTab, css }
import ./player {
  choose_log, drag_through, earned, figures, link_to, made_logs, make_tiny, open_game, open_maker,
  release_and_skip, remove, standing, tiny_with, try_out, upper_half,
}
import ./progress { Record }
import ./rules/lattice { Pore, joining, strands_along }
import ./rules/samples { diamond, triangle }
import ./stored {
  damage_notice, leaping_save, no_room_warning, open_with, saved, saved_strands, store_text,
  stored_text, text_set_aside,
}

with test_tabs

type Move = grow | try_out | paint | rename | choose
type OtherTab = idle | heard | missed | damaging

test "a move that isn't saved is told, though the last warning was dismissed" {
  tab = open_game()
  tab.set_storage_full(true)
  drag_through(tab, [0, 1])
  tab.click("Dismiss")
  expect not tab.is_visible(no_room_warning)
  drag_through(tab, [1, 2])
  expect tab.is_visible(no_room_warning)
}

test "once there's room a finished log is kept, whether or not another tab has saved meanwhile" {
  set_time_limit(120s)
  has_second_tab = each(true, false)
  tab = open_game()
  tab.set_storage_full(true)
  drag_through(tab, [0, 1])
  tab.click("Dismiss")
  drag_through(tab, [1, 2])
  tab.set_storage_full(false)
  if has_second_tab {
    second = open_game()
    drag_through(second, [120, 121])
    second.close()
  }

  make_tiny(tab)
  tab.click("Try it")
  drag_through(tab, diamond)
  _ = try_out(tab)
  tab.click("Finish")
  drag_through(tab, triangle)
  expect try_out(tab) == "124"
  tab.reload()
  expect standing(tab)[0] == "Tiny" and made_logs(tab) == ["Tiny, Par 122, 124, 3 stars"]
  choose_log(tab, 1)
  expect saved_strands(tab) == strands_along(if has_second_tab { [120, 121] } else { [0, 1, 2] })
}

// Makes a move that differs at each turn, and returns whether the browser's storage then has it.
fn is_saved(tab: BrowserTab, move: Move, turn: Int) -> Bool {
  pore = Pore(turn)
  match move {
    :grow => {
      drag_through(tab, [pore, pore + 1])
      saved(tab).record(:numbered(1)).strands.has(joining(pore, pore + 1))
    }
    :try_out => try_out(tab) == "{saved(tab).made.values()[0].points}"
    :paint => {
      drag_through(tab, [pore])
      saved(tab).draft.design.spots[pore].wood == :soft
    }
    :rename => {
      tab.click(css("#made [aria-label^=Rename]"))
      tab.type("New name", "Log {turn}")
      tab.press("enter")
      saved(tab).made.values()[0].name == "Log {turn}"
    }
    :choose => {
      choose_log(tab, turn + 2)
      saved(tab).current == turn + 2
    }
  }
}

test "any move is saved if there's room and told if there isn't, and keeps another tab's work" {
  set_time_limit(120s)
  (move, other_tab) = (each(Move.all), each(OtherTab.all))
  tab = open_game(address: link_to(tiny_with(diamond)))
  match move {
    :grow | :choose => choose_log(tab, 1)
    :try_out => drag_through(tab, triangle)
    :paint => open_maker(tab)
    :rename => tab.click("Choose a log")
  }

  for turn, is_full in [true, true, false] {
    has_news = other_tab != :idle and turn > 0
    if has_news {
      var theirs = saved(tab)
      theirs.records[12] = Record { points: turn }
      damage = if other_tab == :damaging and not is_full { "[11,lots]," } else { "" }
      text = json.encode(theirs).replace(`"records":[`, `"records":[` + damage)
      store_text(tab, text, is_heard: other_tab != :missed)
    }

    tab.set_storage_full(is_full)
    expect is_saved(tab, move, turn) == not is_full
    expect tab.is_visible(no_room_warning) == is_full
    if has_news { expect saved(tab).record(:numbered(12)).points == turn }
    if turn == 0 { tab.click("Dismiss") }
  }

  expect (text_set_aside(tab) is not none) == (other_tab == :damaging)
}

test "a tab whose save failed saves again after the storage has been emptied" {
  tab = open_game()
  drag_through(tab, [0, 1])
  tab.set_storage_full(true)
  drag_through(tab, [1, 2])
  store_text(tab, none, is_heard: each(true, false))
  tab.set_storage_full(false)
  drag_through(tab, [3, 4])
  expect saved_strands(tab) == strands_along([3, 4]) and not tab.is_visible(no_room_warning)
}

test "what was salvaged while there was no room is saved once there is" {
  set_time_limit(120s)
  tab = open_game()
  tab.set_storage_full(true)
  if each(false, true) { drag_through(tab, [7, 8]) }
  damaged = `{"records":[[1,{"strands":[{"low":0,"high":1}]}],[2,lots]]}`
  store_text(tab, damaged)
  drag_through(tab, [1, 2])
  expect tab.is_visible(no_room_warning) and stored_text(tab) == damaged
  tab.set_storage_full(false)
  drag_through(tab, [2, 3])
  expect saved_strands(tab) == strands_along([0, 1, 2, 3]) and not tab.is_visible(no_room_warning)
  expect text_set_aside(tab) == damaged
}

test "a log that's removed while there's no room stays removed, once the next move is saved" {
  set_time_limit(120s)
  tab = open_game(address: link_to(tiny_with(diamond)))
  drag_through(tab, triangle)
  expect try_out(tab) == "124"
  save = stored_text(tab)
  tab.set_storage_full(true)
  remove(tab, "Tiny")
  expect standing(tab)[0] == "1. First Light" and made_logs(tab).is_empty()
  expect tab.is_visible(no_room_warning) and stored_text(tab) == save
  tab.set_storage_full(false)
  drag_through(tab, [0, 1])
  expect not tab.is_visible(no_room_warning)
  tab.reload()
  expect made_logs(tab).is_empty() and standing(tab)[..2] == ["1. First Light", "28 of 30"]
}

test "with no room to save, each log keeps its network until the page is closed" {
  tab = open_game()
  drag_through(tab, [0, 1])
  tab.set_storage_full(true)
  drag_through(tab, [1, 2])
  drag_through(tab, [2, 3])
  tab.click("Undo")
  choose_log(tab, 2)
  drag_through(tab, [0, 1])
  choose_log(tab, 1)
  expect figures(tab)[0] == "26 of 30"
}

test "the game goes on when its save is damaged, or there's no room for one" {
  tab = open_with(`{"current":-4}`)
  tab.set_storage_full(true)
  drag_through(tab, upper_half)
  expect figures(tab) == ["22 of 30", "2 of 3"]
}

test "with no room to set a damaged save aside, it isn't written over" {
  tab = open_with(leaping_save)
  tab.set_storage_full(true)
  drag_through(tab, [2, 3])
  drag_through(tab, [3, 4])
  expect figures(tab)[0] == "32 of 40" and not tab.is_visible(damage_notice)
  expect stored_text(tab) == leaping_save
}

test "a salvage that there was no room to save doesn't replace what another tab saves later" {
  tab = open_with(leaping_save)
  tab.set_storage_full(true)
  drag_through(tab, [2, 3])
  tab.set_storage_full(false)
  store_text(tab, `{"records":[[3,{"points":150,"stars":1}]]}`, is_heard: each(true, false))
  drag_through(tab, [3, 4])
  tab.reload()
  expect earned(tab, 3) == ("150", 1)
}

test "a move that only restores a damaged save is told if there's no room, and saved once there is" {
  set_time_limit(120s)
  tab = open_game()
  drag_through(tab, [0, 1, 2])
  sound = stored_text(tab) else ""
  damaged = sound.replace(`"high":2`, `"high":9`)
  store_text(tab, damaged)
  tab.set_storage_full(true)
  drag_through(tab, [1, 2])
  expect tab.is_visible(no_room_warning)
  expect figures(tab)[0] == "26 of 30" and stored_text(tab) == damaged
  tab.set_storage_full(false)
  release_and_skip(tab)
  expect not tab.is_visible(no_room_warning)
  expect stored_text(tab) == sound and text_set_aside(tab) == damaged
}
