// Which of the pores that a drag passes end up in its thread.
import json
import math { tau }
import random
import test_tabs { BrowserTab, css, role }
import ./picture/layout { Point, heading }
import ./player {
  choose_log, drag_through, figures, layout_of, log, open_game, pixel_at, release_and_skip,
}
import ./progress { Progress }
import ./rules/lattice { Strand, joining }
import ./rules/level { Level }
import ./rules/samples { drawn, ramble }

with test_tabs

const out_of_growth = "There isn't enough growth left. Prune a thread to get some back."

type Pointer = mouse | finger

// Drags through points of the picture, and the page hears of none between them.
fn drag_over(tab: BrowserTab, points: [Point], pointer: Pointer = :mouse) {
  for i, point in points {
    pixel = pixel_at(tab, point)
    match pointer {
      :mouse => {
        tab.point_at(log, pixel.x, pixel.y)
        if i == 0 { tab.pointer_down() }
      }
      :finger if i == 0 => tab.finger_down(log, pixel.x, pixel.y)
      :finger => tab.finger_move(log, pixel.x, pixel.y)
    }
  }

  if pointer == :mouse { tab.pointer_up() } else { tab.finger_up() }
}

fn growth(tab: BrowserTab) -> Text { figures(tab)[0] }

fn saved_strands(tab: BrowserTab) -> List<Strand> {
  saved = tab.stored(:local, "progress") else return []
  progress = json.decode<Progress>(saved)
  progress.record(progress.current).strands
}

test "a second way round a strand grows, and is one Undo" {
  tab = open_game()
  drag_through(tab, [64, 49, 35, 36, 37, 38])
  expect growth(tab) == "25 of 30"
  drag_through(tab, [35, 20, 36])
  expect growth(tab) == "23 of 30"
  tab.click("Undo")
  expect growth(tab) == "25 of 30"
}

test "a small triangle grows, either way round" {
  tab = open_game()
  drag_through(tab, each([38, 22, 37, 38], [38, 37, 22, 38]))
  expect growth(tab) == "27 of 30"
}

test "a small diamond grows" {
  tab = open_game()
  drag_through(tab, [36, 21, 22, 37, 36])
  expect growth(tab) == "26 of 30"
}

test "tracing the elder's network in Three Larders matches its score" {
  set_time_limit(120s)
  tab = open_game()
  choose_log(tab, 5)
  drag_through(tab, [
    47, 32, 16, 31, 46, 62, 76, 92, 77, 63, 64, 65, 66, 51, 37, 22, 38, 53, 69, 84, 99, 113, 112,
  ])
  drag_through(tab, [27, 42, 57, 73, 58, 43, 27])
  drag_through(tab, [92, 106, 107, 92])
  release_and_skip(tab)
  expect tab.texts(css("#points")) == ["609"]
  expect tab.is_visible(role(:img, "3 of 3 stars"))
}

test "a pore that's only brushed is left out, however often" {
  tab = open_game()
  layout = layout_of(tab)
  stray = layout.middle(joining(35, 36)).toward(layout.spot(20), 0.5)
  for _ in 0..2 {
    drag_over(tab, [layout.spot(35), stray, layout.spot(36)])
    expect growth(tab) == "29 of 30"
  }
}

test "going back round a sharp turn winds it in" {
  tab = open_game()
  drag_through(tab, [35, 20, 36, 20, 35])
  expect growth(tab) == "30 of 30"
}

test "a detour grows as far as it can be paid for, and the page says why it stopped" {
  tab = open_game()
  drag_through(tab, [0, 14])
  drag_through(tab, [35, 36])
  expect growth(tab) == "1 of 30"
  drag_through(tab, [35, 20, 36])
  expect growth(tab) == "0 of 30"
  expect saved_strands(tab).last() == joining(35, 20)
  expect tab.is_visible(out_of_growth)
}

test "any thread that's traced pore by pore grows just the strands that were traced" (seed: u32) {
  set_time_limit(120s)
  var rng = random.new(seed)
  tab = open_game(width: if rng.below(2) == 0 { 1000 } else { 390 })
  pointer = Pointer.all[rng.below(2)]
  layout = layout_of(tab)
  pores = ramble(seed)
  var points = List<Point>()
  for i, pore in pores {
    // Until it has left its first pore a press may be a tap, which a mushroom beside it would
    // catch.
    miss = if i < 2 { 0.2 } else { 0.32 }
    points.push(layout.spot(pore) + heading(tau * rng.float()) * miss)
  }

  drag_over(tab, points, pointer: pointer)
  expect saved_strands(tab) == drawn(Level(""), [pores]).strands
}
