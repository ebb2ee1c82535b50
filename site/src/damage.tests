// What the page does with a save that's damaged.
import json
import test_tabs { BrowserTab, css }
import ./player {
  choose_log, drag_through, figures, message, open_game, open_maker, paint, release_and_skip,
}
import ./progress { Progress, Record }
import ./puzzles/puzzle { LogNumber }
import ./rules/lattice { Pore, strands_along }
import ./stored {
  damage_notice, no_room_warning, open_with, saved, store_text, stored_text, text_set_aside,
}

with test_tabs

type Part = strand | strands | points | stars | number | record
type Arrival = at_opening | heard | missed

// 0 and 5 aren't neighbors.
const leaping_save =
  `{"current":2,"records":[[1,{"strands":[],"points":314,"stars":3}],[2,{"strands":[`
    + `{"low":0,"high":1},{"low":0,"high":5},{"low":1,"high":2}],"points":205,"stars":1}]]}`

// The points and stars that the forest shows for a log.
fn earned(tab: BrowserTab, number: Int) -> (Text, Int) {
  tab.click("Choose a log")
  shown = (tab.texts(css("#log-{number} .best")).join(""), tab.count(css("#log-{number} .earned")))
  tab.click("Close")
  shown
}

test "a strand that leaps between pores costs only that strand" {
  tab = open_with(leaping_save)
  expect tab.texts(css("h2, #growth")) == ["2. Two Larders", "36 of 40"]
  expect (earned(tab, 1), earned(tab, 2)) == (("314", 3), ("205", 1))
  expect tab.is_visible(damage_notice)
  drag_through(tab, [2, 3])
  expect not tab.is_visible(damage_notice)
  tab.reload()
  expect not tab.is_visible(damage_notice) and figures(tab)[0] == "34 of 40"
  expect (earned(tab, 1), earned(tab, 2)) == (("314", 3), ("205", 1))
  expect text_set_aside(tab) == leaping_save
}

test "points that are a word cost no other log its points or stars" {
  tab = open_with(leaping_save.replace("205", each(`"lots"`, "lots")))
  expect earned(tab, 1) == ("314", 3) and tab.is_visible(damage_notice)
}

test "a save that's cut off starts afresh, and says so" {
  tab = open_with(leaping_save[..leaping_save.size / 2])
  expect tab.texts(css("h2, #growth")) == ["1. First Light", "30 of 30"]
  expect earned(tab, 1) == ("", 0) and tab.is_visible(damage_notice)
}

// Each of these logs has parts that are written as no other log's are.
fn sound_record(number: Int) -> Record {
  first = Pore(15 * number)
  Record {
    strands: strands_along([first, first + 1, first + 2]),
    points: 100 + number,
    stars: number - 1,
  }
}

fn sound_save() -> Progress {
  Progress { records: Map.of([2, 3, 4], n => (LogNumber(n), sound_record(n))) }
}

fn damaged_save(number: Int, part: Part, junk: Str) -> Text {
  record = sound_record(number)
  (sound, damaged) = match part {
    :strand => (json.encode(record.strands[0]), "{junk}")
    :strands => (json.encode(record.strands), "{junk}")
    :points => (":{record.points}", ":{junk}")
    :stars => ("\"stars\":{record.stars}", "\"stars\":{junk}")
    :number => ("[{number},", "[{junk},")
    :record => (json.encode(record), "{junk}")
  }

  json.encode(sound_save()).replace(sound, damaged)
}

test "damage to any part of a record costs no other, whenever it comes, and is told and set aside" {
  set_time_limit(120s)
  (part, arrival) = (each(Part.all), each(Arrival.all))
  tab = open_game()
  for (number, junk) in [(2, `"lots"`), (3, "[1.5]"), (4, "true")] {
    save = damaged_save(number, part, junk)
    store_text(tab, save, is_heard: arrival == :heard)
    if arrival == :at_opening { tab.reload() }
    expect tab.is_visible(damage_notice) == (arrival != :missed)
    drag_through(tab, [0, 1])

    // Damage that a move brings to light is told until the move after it.
    expect tab.is_visible(damage_notice) == (arrival == :missed)
    tab.click("Undo")
    expect not tab.is_visible(damage_notice) and text_set_aside(tab) == save

    // Otherwise the next one would be set aside under another key.
    tab.store(:local, "progress.unread", none)

    kept = saved(tab)
    for other in 2..=4 {
      expect other == number or kept.record(:numbered(other)) == sound_record(other)
    }

    sound = sound_record(number)
    if part == :strand {
      expect kept.record(:numbered(number)) == Record { ..sound, strands: sound.strands[1..] }
    }
  }
}

test "the sentence stays until a move is made, and a try is one" {
  tab = open_with(leaping_save)
  tab.click("Prune")
  drag_through(tab, [60, 62])
  expect tab.is_visible(damage_notice)
  choose_log(tab, 1)
  choose_log(tab, 2)
  expect tab.is_visible(damage_notice) and figures(tab)[0] == "36 of 40"
  release_and_skip(tab)
  tab.click("Keep growing")
  expect not tab.is_visible(damage_notice)
}

test "a try that earns nothing still mends the save, however often it's damaged in the same way" {
  tab = open_with(leaping_save)
  for _ in 0..3 {
    store_text(tab, leaping_save)
    expect tab.is_visible(damage_notice)
    release_and_skip(tab)
    tab.click("Keep growing")
  }

  tab.reload()
  expect not tab.is_visible(damage_notice) and figures(tab)[0] == "36 of 40"
}

test "choosing a log salvages a damaged save that this tab missed" {
  tab = open_game()
  store_text(tab, leaping_save, is_heard: false)
  choose_log(tab, 3)
  expect tab.is_visible(damage_notice)
  tab.reload()
  expect tab.texts(css("h2"))[0].starts_with("3.") and earned(tab, 1) == ("314", 3)
}

test "with no room to set a damaged save aside, it isn't written over" {
  tab = open_with(leaping_save)
  tab.set_storage_full(true)
  drag_through(tab, [2, 3])
  drag_through(tab, [3, 4])
  expect figures(tab)[0] == "32 of 40" and not tab.is_visible(damage_notice)
  expect stored_text(tab) == leaping_save
}

test "a tab shows the latest of two damaged saves, and its Undo outlasts damage to another log" {
  tab = open_game()
  drag_through(tab, [0, 1])
  first_light = `{"records":[[1,{"strands":[{"low":0,"high":1}]}],[2,{"points":"lots"}]]}`
  store_text(tab, first_light)
  expect figures(tab)[0] == "28 of 30" and not tab.is_disabled("Undo")
  store_text(tab, leaping_save)
  expect figures(tab)[0] == "30 of 30" and earned(tab, 1) == ("314", 3)
}

test "a damaged strand that's grown again is saved again" {
  tab = open_game()
  drag_through(tab, [0, 1, 2])
  sound = stored_text(tab) else ""
  store_text(tab, sound.replace(`"high":2`, `"high":9`))
  expect figures(tab)[0] == "28 of 30"
  drag_through(tab, [1, 2])
  expect stored_text(tab) == sound
}

test "a salvage that there was no room to save doesn't replace what another tab saves later" {
  tab = open_with(leaping_save)
  tab.set_storage_full(true)
  drag_through(tab, [2, 3])
  tab.set_storage_full(false)
  store_text(tab, `{"records":[[3,{"points":150,"stars":1}]]}`, is_heard: each(true, false))
  drag_through(tab, [3, 4])
  tab.reload()
  expect earned(tab, 3) == ("150", 1)
}

test "opening the maker ends the sentence about a bad link, and only an edit ends this one" {
  set_time_limit(120s)
  tab = open_with(`{"records":[[1,lots]]}`)
  tab.visit("/#nonsense")
  expect message(tab) == "The link couldn't be read. {damage_notice}"
  open_maker(tab)
  expect message(tab) == damage_notice
  paint(tab, "Firm", [3])
  expect message(tab) == damage_notice
  paint(tab, "Soft", [3])
  expect message(tab) == "This log is missing food and a mushroom."
}

// Growing the lost strand again makes the save just what it was before the damage.
test "each damaged save is set aside once, even when the next move only restores the save" {
  set_time_limit(120s)
  tab = open_game()
  drag_through(tab, [0, 1, 2])
  sound = stored_text(tab) else ""
  (first, second, third) =
    (sound.replace(":2\}", ":7\}"), sound.replace(":2\}", ":8\}"), sound.replace(":2\}", ":9\}"))
  for (damaged, from) in [(first, 5), (second, 1), (first, 1)] {
    store_text(tab, sound)
    store_text(tab, damaged)
    drag_through(tab, [from, from + 1])
  }

  expect stored_text(tab) == sound
  store_text(tab, third)
  tab.set_storage_full(true)
  drag_through(tab, [1, 2])
  expect tab.is_visible(no_room_warning)
  expect figures(tab)[0] == "26 of 30" and stored_text(tab) == third
  tab.set_storage_full(false)
  release_and_skip(tab)
  expect not tab.is_visible(no_room_warning)
  expect tab.stored_keys(:local).map(key => (key, tab.stored(:local, key) else "")) == [
    ("progress", sound),
    ("progress.unread", first),
    ("progress.unread.2", second),
    ("progress.unread.3", third),
  ]
}
