// Growing, pruning and undoing, by mouse, finger and keyboard.
import test_tabs { wait }
import ./player {
  drag_through, figures, hold_through, log, lower_half, open_game, painted_alight, pixel_of,
  point_at, upper_half,
}
import ./rules/lattice { Pore, joining }
import ./stored { saved_strands }

with test_tabs

test "a thread lights the mushrooms on it, and costs less in soft wood" {
  tab = open_game()
  expect figures(tab) == ["30 of 30", "0 of 3"]
  drag_through(tab, upper_half)
  expect figures(tab) == ["22 of 30", "2 of 3"]
  drag_through(tab, [97, 82, 67])
  expect figures(tab) == ["18 of 30", "2 of 3"]
  wait(2s)
  expect painted_alight(tab, [38, 70, 97]) == [38, 70]
}

test "drawing back over a thread costs nothing" {
  tab = open_game()
  drag_through(tab, upper_half)
  drag_through(tab, upper_half.reversed())
  expect figures(tab) == ["22 of 30", "2 of 3"]
}

test "a thread stops where the growth runs out, and the page says why" {
  tab = open_game()
  drag_through(tab, [0, 14, 74])
  expect figures(tab) == ["0 of 30", "0 of 3"]
  expect tab.is_visible("There isn't enough growth left. Prune a thread to get some back.")
}

test "the figures follow a thread as it's drawn and wound back" {
  tab = open_game()
  hold_through(tab, [64, 70])
  expect figures(tab) == ["18 of 30", "1 of 3"]
  point_at(tab, 66)
  tab.pointer_up()
  expect figures(tab) == ["26 of 30", "0 of 3"]
}

test "on a phone, a second finger is ignored and a canceled touch grows nothing" {
  tab = open_game(width: 390, height: 800)
  (food, mushroom, corner) = (pixel_of(tab, 64), pixel_of(tab, 70), pixel_of(tab, 0))
  tab.finger_down(log, food.x, food.y)
  tab.finger_down(log, corner.x, corner.y, finger: 2)
  tab.finger_move(log, corner.x + 40.0, corner.y, finger: 2)
  tab.finger_up(finger: 2)
  tab.finger_move(log, mushroom.x, mushroom.y)
  expect figures(tab) == ["18 of 30", "1 of 3"]
  tab.cancel_touch()
  expect figures(tab) == ["30 of 30", "0 of 3"]
}

// An event from `fire_event` isn't the held finger's.
test "a thread goes on when the browser cancels some other touch, such as a palm's" {
  tab = open_game()
  hold_through(tab, upper_half, pointer: :finger)
  tab.fire_event(log, "pointercancel")
  tab.finger_up()
  expect figures(tab) == ["22 of 30", "2 of 3"]
}

test "nothing that another pointer does can change a thread or a swipe of the shears" {
  set_time_limit(120s)
  is_pruning = each(false, true)
  tab = open_game()
  if is_pruning {
    drag_through(tab, [64, 35])
    tab.press("p")
  }

  for event in ["pointerdown", "pointermove", "pointerup", "pointerleave", "pointercancel"] {
    hold_through(tab, [64, 49], pointer: :finger)
    tab.fire_event(log, event)
    end = pixel_of(tab, 35)
    tab.finger_move(log, end.x, end.y)
    tab.finger_up()
    expect "{event}: {figures(tab)[0]}" == "{event}: {if is_pruning { 30 } else { 28 }} of 30"
    tab.press("ctrl+z")
  }
}

test "a swipe of the shears cuts what it crosses, and gives the growth back" {
  tab = open_game()
  drag_through(tab, upper_half + lower_half)
  tab.click("Prune")
  drag_through(tab, [21, 111])
  expect figures(tab) == ["16 of 30", "0 of 3"]
}

test "pruning along a thread leaves its branches" {
  tab = open_game()
  drag_through(tab, [64, 70])
  drag_through(tab, [67, 38])
  tab.press("p")
  drag_through(tab, [64, 70])
  expect figures(tab) == ["26 of 30", "0 of 3"]
}

test "pruning along a strand leaves the one beside it, where the pores are close" {
  tab = open_game()
  drag_through(tab, [52, 37, 38])
  tab.press("p")
  drag_through(tab, [37, 52])
  expect saved_strands(tab) == [joining(37, 38)]
}

test "shears that are held as the log turns upright cut nothing that they didn't cross" {
  tab = open_game()
  drag_through(tab, upper_half + lower_half)
  tab.press("p")
  hold_through(tab, [14])
  tab.resize(500, 900)
  point_at(tab, 14)
  tab.pointer_up()
  expect figures(tab) == ["14 of 30", "3 of 3"]
}

test "any gesture that's held as the log turns, either way, leaves nothing behind" {
  set_time_limit(120s)
  tab = open_game()
  drag_through(tab, upper_half)
  tab.press(each("g", "p"))
  for (width, height) in [(500, 900), (1000, 700)] {
    hold_through(tab, [64, 49, 48])
    tab.resize(width, height)
    point_at(tab, 70)
    tab.pointer_up()
    expect figures(tab) == ["22 of 30", "2 of 3"]
  }
}

test "Undo takes back a whole thread or a clearing, and passes over a gesture that did nothing" {
  tab = open_game()
  expect tab.is_disabled("Undo") and tab.is_disabled("Redo")
  drag_through(tab, upper_half)
  drag_through(tab, lower_half)
  drag_through(tab, lower_half)
  tab.click("Clear the log")
  expect figures(tab) == ["30 of 30", "0 of 3"]
  tab.click("Undo")
  tab.click("Undo")
  expect figures(tab) == ["22 of 30", "2 of 3"]
  tab.click("Redo")
  expect figures(tab) == ["14 of 30", "3 of 3"]
}

test "Escape or Undo in the middle of a drag drops the thread" {
  tab = open_game()
  drag_through(tab, upper_half)
  hold_through(tab, lower_half)
  tab.press("escape")
  tab.pointer_up()
  expect figures(tab) == ["22 of 30", "2 of 3"]
  hold_through(tab, lower_half)
  tab.press("ctrl+z")
  tab.pointer_up()
  expect figures(tab) == ["30 of 30", "0 of 3"]
}

test "two taps grow a straight thread" {
  tab = open_game()
  drag_through(tab, [64])
  expect tab.is_visible("Now pick where this thread ends, or the same spot to drop it.")
  drag_through(tab, [70])
  point_at(tab, 0)
  expect figures(tab) == ["18 of 30", "1 of 3"]
}

test "a stray tap is dropped by tapping it again, or by dragging" {
  tab = open_game()
  drag_through(tab, [0])
  drag_through(tab, [0])
  drag_through(tab, [5])
  drag_through(tab, upper_half)
  expect figures(tab) == ["22 of 30", "2 of 3"]
}

test "the keyboard grows and prunes, whichever way the log lies" {
  (width, forward) = each((1000, "right"), (390, "down"))
  tab = open_game(width: width, height: 800)
  tab.focus(log)
  tab.press("space")
  for _ in 0..6 { tab.press(forward) }
  tab.press("space")
  expect figures(tab) == ["18 of 30", "1 of 3"]
  tab.press("p")
  tab.press("space")
  expect figures(tab) == ["20 of 30", "0 of 3"]
}

test "the arrow keys go on from a pinned thread after the mouse has left the log" {
  tab = open_game()
  drag_through(tab, [3])
  tab.hover("Mute")
  tab.press("right")
  tab.press("space")
  expect saved_strands(tab) == [joining(3, 4)]
}

test "a half-laid thread is dropped when the focus leaves the log" {
  tab = open_game()
  tab.focus(log)
  tab.press("space")
  tab.press("right")
  expect figures(tab) == ["28 of 30", "0 of 3"]
  tab.press("tab")
  expect figures(tab) == ["30 of 30", "0 of 3"]
}

test "a finger can tap out a thread, and the right button prunes the strand under it" {
  tab = open_game()
  for end in [Pore(64), 70] { drag_through(tab, [end], pointer: :finger) }
  expect figures(tab) == ["18 of 30", "1 of 3"]
  tab.right_click(log)
  expect figures(tab) == ["20 of 30", "0 of 3"]
}

test "Undo keeps the last 200 changes to a network" {
  set_time_limit(240s)
  tab = open_game(width: 640, height: 400)
  tab.set_frame_rate(1)
  (food, above) = (pixel_of(tab, 64), pixel_of(tab, 49))
  for turn in 0..=100 {
    if turn > 0 { tab.click("Clear the log") }
    tab.point_at(log, food.x, food.y)
    tab.pointer_down()
    tab.point_at(log, above.x, above.y)
    tab.pointer_up()
  }

  for _ in 0..199 { tab.press("ctrl+z") }
  tab.click("Undo")
  expect tab.is_disabled("Undo") and figures(tab)[0] == "29 of 30"
}
