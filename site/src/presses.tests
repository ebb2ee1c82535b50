// A press changes only what it was meant for.
import test_tabs { BrowserTab, css, wait }
import ./picture/layout { Point }
import ./player {
  Pointer, drag_through, figures, link_to, log, make_tiny, message, open_game, pixel_of, standing,
  tiny_with, try_out,
}
import ./puzzles/puzzle { handmade }
import ./rules/design { blank }
import ./rules/lattice { Pore, strands_along }
import ./rules/samples { diamond, tiny, triangle }
import ./stored { saved_design, saved_strands, stored_text }

with test_tabs

table Screen | width: Int | height: Int | pointer: Pointer {
  desk       | 1200       | 800         | :mouse
  upright    | 320        | 640         | :finger
  sideways   | 844        | 390         | :finger
}

// What can lie over the log, and goes when it's pressed.
table Cover  | opener: Str    | target: Text {
  make_log   | "Choose a log" | "Make a log"
  start_from | "Choose a log" | "Start from this log"
  card       | "Choose a log" | css("#log-7")
  made_card  | "Choose a log" | css("#made .log-card")
  close_help | "How to play"  | "Close"
  link_done  | "Copy link"    | "Done"
}

fn Screen.open(self) -> BrowserTab { open_game(width: @width, height: @height, pointer: @pointer) }

fn middle_of(tab: BrowserTab, target: Str) -> Point {
  box = tab.bounding_box(target)
  Point(box.x + box.width / 2.0, box.y + box.height / 2.0)
}

fn place_of(tab: BrowserTab, pore: Pore) -> Point {
  box = tab.bounding_box(log)
  Point(box.x, box.y) + pixel_of(tab, pore)
}

// Presses whatever is at that place in the window.
fn press_at(tab: BrowserTab, screen: Screen, place: Point) {
  front = css(if tab.count(css("dialog")) > 0 { "dialog" } else { "html" })
  box = tab.bounding_box(front)
  (x, y) = (place.x - box.x, place.y - box.y)
  if screen.pointer == :finger {
    tab.finger_down(front, x, y)
    tab.finger_up()
  } else {
    tab.point_at(front, x, y)
    tab.pointer_down()
    tab.pointer_up()
  }
}

fn press_twice(tab: BrowserTab, screen: Screen, place: Point) {
  press_at(tab, screen, place)
  wait(130ms)
  press_at(tab, screen, place)
}

test "a double press on “Make a log” leaves the draft and its best try, and a later one paints" {
  set_time_limit(120s)
  screen = each(Screen.all)
  tab = screen.open()
  make_tiny(tab)
  tab.click("Try it")
  drag_through(tab, triangle)
  expect try_out(tab) == "124"
  tab.click("Clear the log")
  tab.reload()
  tab.click("Choose a log")
  place = middle_of(tab, "Make a log")
  press_twice(tab, screen, place)
  expect saved_design(tab) == tiny()
  expect message(tab) == "Finish now, and your best try sets par at 124."
  wait(1s)
  press_at(tab, screen, place)
  expect saved_design(tab) != tiny()
}

test "a double click on a card pins no thread, and nor does a third click" {
  tab = Screen.desk.open()
  tab.click("Choose a log")
  place = middle_of(tab, css("#log-7"))
  press_twice(tab, :desk, place)
  expect standing(tab)[..2] == ["7. Company", "42 of 42"] and message(tab) == handmade[6].advice
  wait(130ms)
  press_at(tab, :desk, place)
  expect message(tab) == handmade[6].advice
}

test "a double click on “Start from this log” is one Undo" {
  tab = Screen.desk.open()
  tab.click("Choose a log")
  press_twice(tab, :desk, middle_of(tab, "Start from this log"))
  expect saved_design(tab).level().wood == handmade[0].wood
  tab.click("Undo")
  expect saved_design(tab) == blank and tab.is_disabled("Undo")
}

test "two quick taps on the log both count" {
  screen = each(Screen.all)
  tab = screen.open()
  press_at(tab, screen, place_of(tab, 64))
  wait(130ms)
  press_at(tab, screen, place_of(tab, 49))
  expect saved_strands(tab) == strands_along([64, 49]) and figures(tab)[0] == "29 of 30"
}

// The second half slips a little, as a hand does.
fn expect_second_half_unfelt(tab: BrowserTab, screen: Screen, place: Point) {
  press_at(tab, screen, place)
  wait(300ms)
  (shown, save) = (tab.screen(), stored_text(tab))
  press_at(
    tab,
    screen,
    place + Point(1.0, -1.0) * if screen.pointer == :finger { 12.0 } else { 3.0 },
  )
  expect tab.screen() == shown and stored_text(tab) == save
}

test "a double press on any part of any button or card over the log does just what one press does" {
  set_time_limit(120s)
  screen = each(Screen.all)
  tab = screen.open()
  for cover in Cover.all {
    for share in [0.2, 0.8] {
      tab.visit(link_to(tiny_with(diamond)))
      wait(1s)
      tab.click(cover.opener)
      wait(1s)
      tab.hover(cover.target)
      box = tab.bounding_box(cover.target)
      expect_second_half_unfelt(
        tab,
        screen,
        Point(box.x, box.y) + Point(box.width, box.height) * share,
      )
      expect tab.count(css("dialog")) == 0
    }
  }
}

test "so does one on “Dismiss”, or outside a dialog" {
  set_time_limit(120s)
  tab = Screen.upright.open()
  tab.set_storage_full(true)
  drag_through(tab, [0, 1])
  wait(1s)
  expect_second_half_unfelt(tab, :upright, middle_of(tab, "Dismiss"))
  other = Screen.desk.open()
  other.click("Choose a log")
  wait(1s)
  expect_second_half_unfelt(other, :desk, place_of(other, 60))
}

test "a press elsewhere on the log counts at once, and so does the next where the card was" {
  set_time_limit(120s)
  screen = each(Screen.all)
  tab = screen.open()
  tab.click("Choose a log")
  wait(1s)
  place = middle_of(tab, css("#log-2"))
  press_at(tab, screen, place)
  press_at(tab, screen, place - Point(0.0, if screen.pointer == :finger { 45.0 } else { 20.0 }))
  expect message(tab).starts_with("Now pick where this thread ends")
  press_at(tab, screen, place)
  expect message(tab) == handmade[1].advice
}
