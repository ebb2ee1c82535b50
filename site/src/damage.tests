// What the page does with a save that's damaged.
import json
import test_tabs { css }
import ./player {
  choose_log, drag_through, earned, figures, link_to, made_logs, message, open_game, open_maker,
  paint, release_and_skip, rename, standing, tiny_with, try_out, try_tiny,
}
import ./progress { Progress, Record }
import ./puzzles/puzzle { LogNumber }
import ./rules/lattice { Pore, strands_along }
import ./rules/samples { diamond, triangle }
import ./stored {
  damage_notice, leaping_save, open_with, save_of, saved, store_text, stored_text, text_set_aside,
}

with test_tabs

type Part = strand | strands | points | stars | number | record
type Arrival = at_opening | heard | missed

test "a strand that leaps between pores costs only that strand" {
  tab = open_with(leaping_save)
  expect tab.texts(css("h2, #growth")) == ["2. Two Larders", "36 of 40"]
  expect (earned(tab, 1), earned(tab, 2)) == (("314", 3), ("205", 1))
  expect tab.is_visible(damage_notice)
  drag_through(tab, [2, 3])
  expect not tab.is_visible(damage_notice)
  tab.reload()
  expect not tab.is_visible(damage_notice) and figures(tab)[0] == "34 of 40"
  expect (earned(tab, 1), earned(tab, 2)) == (("314", 3), ("205", 1))
  expect text_set_aside(tab) == leaping_save
}

test "points that are a word cost no other log its points or stars" {
  tab = open_with(leaping_save.replace("205", each(`"lots"`, "lots")))
  expect earned(tab, 1) == ("314", 3) and tab.is_visible(damage_notice)
}

test "a save that's cut off starts afresh, and says so" {
  tab = open_with(leaping_save[..leaping_save.size / 2])
  expect tab.texts(css("h2, #growth")) == ["1. First Light", "30 of 30"]
  expect earned(tab, 1) == ("", 0) and tab.is_visible(damage_notice)
}

// Each of these logs has parts that are written as no other log's are.
fn sound_record(number: Int) -> Record {
  first = Pore(15 * number)
  Record {
    strands: strands_along([first, first + 1, first + 2]),
    points: 100 + number,
    stars: number - 1,
  }
}

fn sound_save() -> Progress {
  Progress { records: Map.of([2, 3, 4], n => (LogNumber(n), sound_record(n))) }
}

fn damaged_save(number: Int, part: Part, junk: Str) -> Text {
  record = sound_record(number)
  (sound, damaged) = match part {
    :strand => (json.encode(record.strands[0]), "{junk}")
    :strands => (json.encode(record.strands), "{junk}")
    :points => (":{record.points}", ":{junk}")
    :stars => ("\"stars\":{record.stars}", "\"stars\":{junk}")
    :number => ("[{number},", "[{junk},")
    :record => (json.encode(record), "{junk}")
  }

  json.encode(sound_save()).replace(sound, damaged)
}

test "damage to any part of a record costs no other, whenever it comes, and is told and set aside" {
  set_time_limit(120s)
  (part, arrival) = (each(Part.all), each(Arrival.all))
  tab = open_game()
  for (number, junk) in [(2, `"lots"`), (3, "[1.5]"), (4, "true")] {
    save = damaged_save(number, part, junk)
    store_text(tab, save, is_heard: arrival == :heard)
    if arrival == :at_opening { tab.reload() }
    expect tab.is_visible(damage_notice) == (arrival != :missed)
    drag_through(tab, [0, 1])

    // Damage that a move brings to light is told until the move after it.
    expect tab.is_visible(damage_notice) == (arrival == :missed)
    tab.click("Undo")
    expect not tab.is_visible(damage_notice) and text_set_aside(tab) == save

    // Otherwise the next one would be set aside under another key.
    tab.store(:local, "progress.unread", none)

    kept = saved(tab)
    for other in 2..=4 {
      expect other == number or kept.record(:numbered(other)) == sound_record(other)
    }

    sound = sound_record(number)
    if part == :strand {
      expect kept.record(:numbered(number)) == Record { ..sound, strands: sound.strands[1..] }
    }
  }
}

test "the sentence stays until a move is made, and a try is one" {
  tab = open_with(leaping_save)
  tab.click("Prune")
  drag_through(tab, [60, 62])
  expect tab.is_visible(damage_notice)
  choose_log(tab, 1)
  choose_log(tab, 2)
  expect tab.is_visible(damage_notice) and figures(tab)[0] == "36 of 40"
  release_and_skip(tab)
  tab.click("Keep growing")
  expect not tab.is_visible(damage_notice)
}

test "a try that earns nothing still mends the save, however often it's damaged in the same way" {
  tab = open_with(leaping_save)
  for _ in 0..3 {
    store_text(tab, leaping_save)
    expect tab.is_visible(damage_notice)
    release_and_skip(tab)
    tab.click("Keep growing")
  }

  tab.reload()
  expect not tab.is_visible(damage_notice) and figures(tab)[0] == "36 of 40"
}

test "choosing a log salvages a damaged save that this tab missed" {
  tab = open_game()
  store_text(tab, leaping_save, is_heard: false)
  choose_log(tab, 3)
  expect tab.is_visible(damage_notice)
  tab.reload()
  expect tab.texts(css("h2"))[0].starts_with("3.") and earned(tab, 1) == ("314", 3)
}

test "a tab shows the latest of two damaged saves, and its Undo outlasts damage to another log" {
  tab = open_game()
  drag_through(tab, [0, 1])
  first_light = `{"records":[[1,{"strands":[{"low":0,"high":1}]}],[2,{"points":"lots"}]]}`
  store_text(tab, first_light)
  expect figures(tab)[0] == "28 of 30" and not tab.is_disabled("Undo")
  store_text(tab, leaping_save)
  expect figures(tab)[0] == "30 of 30" and earned(tab, 1) == ("314", 3)
}

test "a damaged strand that's grown again is saved again" {
  tab = open_game()
  drag_through(tab, [0, 1, 2])
  sound = stored_text(tab) else ""
  store_text(tab, sound.replace(`"high":2`, `"high":9`))
  expect figures(tab)[0] == "28 of 30"
  drag_through(tab, [1, 2])
  expect stored_text(tab) == sound
}

test "opening the maker ends the sentence about a bad link, and only an edit ends this one" {
  set_time_limit(120s)
  tab = open_with(`{"records":[[1,lots]]}`)
  tab.visit("/#nonsense")
  expect message(tab) == "The link couldn't be read. {damage_notice}"
  open_maker(tab)
  expect message(tab) == damage_notice
  paint(tab, "Firm", [3])
  expect message(tab) == damage_notice
  paint(tab, "Soft", [3])
  expect message(tab) == "This log is missing food and a mushroom."
}

// Growing the lost strand again makes the save just what it was before the damage.
test "each damaged save is set aside once, even when the next move only restores the save" {
  set_time_limit(120s)
  tab = open_game()
  drag_through(tab, [0, 1, 2])
  sound = stored_text(tab) else ""
  (first, second) = (sound.replace(":2\}", ":7\}"), sound.replace(":2\}", ":8\}"))
  for (damaged, from) in [(first, 5), (second, 1), (first, 1)] {
    store_text(tab, sound)
    store_text(tab, damaged)
    drag_through(tab, [from, from + 1])
  }

  expect tab.stored_keys(:local).map(key => (key, tab.stored(:local, key) else ""))
    == [("progress", sound), ("progress.unread", first), ("progress.unread.2", second)]
}

test "a save that was edited by hand can't grow through a knot, or leap between pores" {
  tab = open_game()
  choose_log(tab, 4)

  // In The Narrows, 37 is beside 36, 51 is a knot beside it, and 38 is two steps away.
  for (high, growth_left) in [(37, 56), (51, 58), (38, 58)] {
    strand = `{"low":36,"high":` + "{high}" + `}`
    store_text(tab, `{"records":[[4,{"strands":[` + strand + `]}]]}`)
    expect figures(tab)[0] == "{growth_left} of 58"
  }
}

test "a log with a dark elder is neither listed nor opened, though a forged save holds it" {
  set_time_limit(120s)
  tab = open_with(save_of([tiny_with(diamond), tiny_with([64, 65])]))
  expect standing(tab)[0] == "1. First Light" and made_logs(tab) == ["Tiny, Par 122, 0 stars"]
}

test "a made log with one wrong character is lost alone, which is told, and the save is set aside" {
  set_time_limit(120s)
  (first, second) = (tiny_with(diamond), tiny_with(triangle))
  tab = open_with(save_of([first, second]))
  drag_through(tab, triangle)
  expect try_out(tab) == "124"
  sound = stored_text(tab) else ""
  damaged = sound.replace(first.code, first.code[..100] + each("B", `"`) + first.code[101..])
  store_text(tab, damaged)
  tab.reload()
  expect tab.is_visible(damage_notice)
  expect standing(tab) == ["Tiny", "24 of 30", "124"]
  drag_through(tab, [0, 1])
  expect made_logs(tab) == ["Tiny, Par 124, 124, 3 stars"]
  expect text_set_aside(tab) == damaged
}

test "renaming isn't a move, and a damaged save is only written over for a new name" {
  set_time_limit(120s)
  tab = open_game(address: link_to(tiny_with(diamond)))
  damaged = (stored_text(tab) else "").replace(`"records":[]`, `"records":[[1,lots]]`)
  store_text(tab, damaged)
  tab.reload()
  rename(tab, "Tiny", "Tiny")
  expect stored_text(tab) == damaged
  rename(tab, "Tiny", "Acorn")
  expect tab.is_visible(damage_notice)
  expect text_set_aside(tab) == damaged
  tab.reload()
  expect standing(tab)[0] == "Acorn"
}

test "a best try that's damaged can't be finished, and any lit try then takes its place" {
  set_time_limit(120s)
  tab = open_game()
  expect try_tiny(tab, diamond) == "122"
  sound = stored_text(tab) else ""
  store_text(tab, sound.replace(`"best":[{"low":49`, `"best":[{"low":4`))
  tab.reload()
  open_maker(tab)
  expect message(tab) == damage_notice and tab.is_disabled("Finish")
  tab.click("Try it")
  drag_through(tab, [0, 1])
  expect try_out(tab) == "120" and tab.is_enabled("Finish")
}
