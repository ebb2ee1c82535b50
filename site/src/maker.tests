// Editing the draft.
import test_tabs { BrowserTab, css, wait }
import ./player {
  Pointer, choose_log, drag_through, hold_through, log, make_tiny, message, open_game, open_maker,
  paint, painted_wood, type_growth,
}
import ./progress { Progress }
import ./puzzles/puzzle { handmade }
import ./rules/design { Brush, Design, Spot, blank }
import ./rules/lattice { Pore, column_of, pore_count, row_of }
import ./rules/level { Level }
import ./rules/samples { tiny }
import ./stored { saved, saved_design, store }

with test_tabs

table Device | pointer: Pointer | width: Int | height: Int {
  mouse      | :mouse           | 1000       | 700
  keyboard   | :mouse           | 1000       | 700
  touch      | :finger          | 320        | 640
}

fn press_times(tab: BrowserTab, key: Str, times: Int) {
  for _ in 0..times { tab.press(key) }
}

// Makes one stroke along a row, and returns where it leaves the cursor.
fn use_brush(
  tab: BrowserTab,
  device: Device,
  brush: Brush,
  cursor: Pore,
  from: Pore,
  to: Pore,
) -> Pore {
  if device != :keyboard {
    paint(tab, commands.brush_label(brush), [from, to], pointer: device.pointer)
    return to
  }

  tab.press("{Int(brush) + 1}")
  (right, down) = (column_of(from) - column_of(cursor), row_of(from) - row_of(cursor))
  press_times(tab, if right < 0 { "left" } else { "right" }, right.abs())
  press_times(tab, if down < 0 { "up" } else { "down" }, down.abs())
  tab.key_down("space")
  press_times(tab, "right", to - from)
  tab.key_up("space")
  to
}

fn soft_pores(tab: BrowserTab) -> List<Int> {
  design = saved_design(tab)
  List.filled_by(pore_count, pore => Int(pore)).filter(pore => design.spots[pore].wood == :soft)
}

test "a blank draft says what it's missing, and the draft survives a reload" {
  set_time_limit(120s)
  tab = open_game()
  open_maker(tab)
  expect (tab.value("Name"), tab.value("Growth")) == ("My log", "30")
  expect tab.attribute("One slug", "aria-pressed") == "true" and tab.is_disabled("Undo")
  expect message(tab) == "This log is missing food and a mushroom."
  make_tiny(tab)
  type_growth(tab, "99")
  tab.click("Two slugs")
  tab.reload()
  expect tab.texts(css("h2")) == ["1. First Light"]
  open_maker(tab)
  expect (tab.value("Name"), tab.value("Growth")) == ("Tiny", "99")
  expect saved_design(tab) == Design { ..tiny(), growth: 99, slugs: 2 }
  tab.type("Name", "")
  expect message(tab) == "This log is missing a name."
}

test "wood, knots, food and mushrooms are painted within their limits, by any device" {
  set_time_limit(120s)
  device = each(Device.all)
  tab = open_game(width: device.width, height: device.height, pointer: device.pointer)
  open_maker(tab)
  var at = use_brush(tab, device, :food, 67, 64, 64)
  at = use_brush(tab, device, :mushroom, at, 65, 65)
  at = use_brush(tab, device, :soft, at, 63, 66)
  expect soft_pores(tab) == [63, 64, 65, 66]
  expect (saved_design(tab).level().food, saved_design(tab).level().mushrooms) == ([64], [65])
  if device == :touch { tab.tap("Undo") } else { tab.press("ctrl+z") }
  expect saved_design(tab).plays_like(tiny())
  at = use_brush(tab, device, :knot, at, 65, 65)
  expect message(tab) == "This log is missing a mushroom."
  at = use_brush(tab, device, :food, at, 65, 67)
  expect saved_design(tab).spots[65] == Spot { wood: :firm, life: :food }
  at = use_brush(tab, device, :food, at, 68, 68)
  expect message(tab) == "A log has at most 4 food. Remove one to place another."
  at = use_brush(tab, device, :mushroom, at, 46, 57)
  expect message(tab).starts_with("Paint")
  at = use_brush(tab, device, :mushroom, at, 58, 58)
  expect message(tab) == "A log has at most 12 mushrooms. Remove one to place another."
  _ = use_brush(tab, device, :remove, at, 47, 58)
  level = saved_design(tab).level()
  expect (level.food, level.mushrooms) == ([64, 65, 66, 67], [46])
}

test "a stroke shows as it's made, and one that's dropped or changes nothing leaves no Undo" {
  set_time_limit(120s)
  tab = open_game()
  open_maker(tab)
  paint(tab, "Firm", [0, 3])
  tab.click("Heartwood")
  hold_through(tab, [30, 33])
  wait(300ms)
  expect painted_wood(tab, 32) == :heartwood
  tab.press("escape")
  tab.pointer_up()
  wait(300ms)
  expect painted_wood(tab, 32) == :firm and tab.is_disabled("Undo") and saved_design(tab) == blank
}

test "typing a name sets off no shortcut, and the game's keys do nothing in the maker" {
  set_time_limit(120s)
  tab = open_game()
  drag_through(tab, [0, 1])
  played = saved(tab).records
  make_tiny(tab)
  tab.type("Name", "Big slug pool? 7 t e l")
  tab.type("Growth", "12")
  expect tab.count(css("dialog")) == 0 and tab.attribute("Mushroom", "aria-pressed") == "true"
  for key in ["s", "b", "p"] { tab.press_in(log, key) }
  expect saved_design(tab) == Design { ..tiny(), name: "Big slug pool? 7 t e l", growth: 12 }
  expect saved(tab).records == played
}

test "too long a name, or growth that isn't from 1 to 99, is refused with a sentence" {
  set_time_limit(120s)
  tab = open_game()
  open_maker(tab)
  tab.type("Name", "é".repeat(30))
  tab.press("a")
  expect message(tab) == "A name has at most 30 characters." and tab.value("Name") == "é".repeat(30)
  for growth in ["100", "0", "", "-5", "2.5"] {
    type_growth(tab, growth)
    expect message(tab) == "A log's growth is a whole number from 1 to 99."
    expect tab.value("Growth") == "30" and saved_design(tab).growth == 30
  }

  type_growth(tab, "1")
  expect message(tab).starts_with("This log is missing") and saved_design(tab).growth == 1
}

test "starting from the open log is one Undo, and keeps the draft's name" {
  set_time_limit(120s)
  tab = open_game()
  choose_log(tab, 12)
  make_tiny(tab)
  if each(false, true) { choose_log(tab, 12) }
  tab.click("Choose a log")
  tab.click("Start from this log")
  expect saved_design(tab).level() == Level { ..handmade[11], advice: tiny().level().advice }
  expect saved_design(tab).name == "Tiny"
  wait(300ms)
  expect painted_wood(tab, 95) == :heartwood and tab.value("Growth") == "{handmade[11].growth}"
  tab.click("Undo")
  expect saved_design(tab) == tiny()
}

test "an edit goes on from another tab's, heard or not, which ends this tab's Undo" {
  set_time_limit(120s)
  tab = open_game()
  open_maker(tab)
  paint(tab, "Soft", [0, 1])
  var theirs = Progress {}
  theirs.keep_design(tiny())
  hold_through(tab, [3, 4])
  store(tab, theirs, is_heard: each(true, false))
  tab.pointer_up()
  expect soft_pores(tab) == [3, 4] and tab.value("Name") == "Tiny"
  tab.click("Undo")
  expect saved_design(tab) == tiny() and tab.is_disabled("Undo")
}

test "the help explains the maker" {
  set_time_limit(120s)
  tab = open_game()
  open_maker(tab)
  tab.press("?")
  for words in [
    "Make a log",
    "Start from this log",
    "Try it",
    "Finish",
    "Copy link",
    "Hold Space",
  ] {
    expect tab.has_text(css(".help"), words)
  }
}

test "Undo keeps the last 200 edits of the draft" {
  set_time_limit(240s)
  tab = open_game(width: 640, height: 400)
  tab.set_frame_rate(1)
  open_maker(tab)
  for turn in 0..201 {
    tab.click(if turn % 2 == 0 { "Two slugs" } else { "One slug" })
  }

  for _ in 0..200 { tab.click("Undo") }
  expect tab.is_disabled("Undo") and tab.attribute("Two slugs", "aria-pressed") == "true"
}
