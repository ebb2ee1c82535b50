// Which of the pores that a drag passes end up in its thread.
import test_tabs { BrowserTab, css, role }
import ./picture/layout { Layout, Point }
import ./player {
  Pointer, choose_log, drag_over, drag_through, figures, layout_of, open_game, release_and_skip,
  shaky_points,
}
import ./rules/lattice { Pore, Strand, joining, neighbors, strands_along }
import ./rules/level { Level }
import ./rules/samples { drawn, ramble }
import ./stored { saved_strands }

with test_tabs

const out_of_growth = "There isn't enough growth left. Prune a thread to get some back."

// The point that's this many steps from one pore, in the direction of another.
fn beside(layout: Layout, pore: Pore, other: Pore, steps: F64) -> Point {
  (from, to) = (layout.spot(pore), layout.spot(other))
  from.toward(to, steps / from.distance_to(to))
}

fn growth(tab: BrowserTab) -> Text { figures(tab)[0] }

test "a second way round a strand grows, and is one Undo" {
  tab = open_game()
  drag_through(tab, [64, 49, 35, 36, 37, 38])
  expect growth(tab) == "25 of 30"
  drag_through(tab, [35, 20, 36])
  expect growth(tab) == "23 of 30"
  tab.click("Undo")
  expect growth(tab) == "25 of 30"
}

test "a small triangle grows, either way round" {
  tab = open_game()
  drag_through(tab, each([38, 22, 37, 38], [38, 37, 22, 38]))
  expect growth(tab) == "27 of 30"
}

test "a small diamond grows" {
  tab = open_game()
  drag_through(tab, [36, 21, 22, 37, 36])
  expect growth(tab) == "26 of 30"
}

test "tracing the elder's network in Three Larders matches its score" {
  set_time_limit(120s)
  tab = open_game()
  choose_log(tab, 5)
  drag_through(tab, [
    47, 32, 16, 31, 46, 62, 76, 92, 77, 63, 64, 65, 66, 51, 37, 22, 38, 53, 69, 84, 99, 113, 112,
  ])
  drag_through(tab, [27, 42, 57, 73, 58, 43, 27])
  drag_through(tab, [92, 106, 107, 92])
  release_and_skip(tab)
  expect tab.texts(css("#points")) == ["609"]
  expect tab.is_visible(role(:img, "3 of 3 stars"))
}

test "a pore that's only brushed is left out, however often" {
  tab = open_game()
  layout = layout_of(tab)
  stray = layout.middle(joining(35, 36)).toward(layout.spot(20), 0.5)
  for _ in 0..2 {
    drag_over(tab, [layout.spot(35), stray, layout.spot(36)])
    expect growth(tab) == "29 of 30"
  }
}

test "a pore is meant from a third of a step, even if the thread got there first" {
  tab = open_game(width: each(1000, 390))
  layout = layout_of(tab)
  (from, to, brush) = (layout.spot(35), layout.spot(36), beside(layout, 20, 50, 0.42))
  drag_over(tab, [from, brush, beside(layout, 20, 50, 0.35), brush, to])
  expect growth(tab) == "29 of 30"
  drag_over(tab, [from, brush, beside(layout, 20, 50, 0.32), brush, to])
  expect growth(tab) == "27 of 30"
}

test "a pore is meant if a quick pointer passes it between two events" {
  tab = open_game()
  layout = layout_of(tab)
  (before, after) = (beside(layout, 20, 19, 0.4), beside(layout, 20, 21, 0.4))
  drag_over(tab, [layout.spot(35), before, after, layout.spot(36)])
  expect growth(tab) == "28 of 30"
}

test "a mushroom doesn't pull the thread off a pore that's close beside it" {
  tab = open_game()
  layout = layout_of(tab)
  drag_over(tab, [layout.spot(68), layout.spot(67), beside(layout, 52, 38, 0.3), layout.spot(51)])
  expect saved_strands(tab) == strands_along([68, 67, 52, 51])
}

test "a sharp turn that's taken on the inside keeps its corner" {
  tab = open_game()
  layout = layout_of(tab)
  (corner, next) = (beside(layout, 22, 38, 0.32), beside(layout, 37, 38, 0.32))
  drag_over(tab, [layout.spot(38), corner, corner.toward(next, 0.5), next, layout.spot(38)])
  expect growth(tab) == "27 of 30"
}

test "going back round a sharp turn winds it in" {
  tab = open_game()
  drag_through(tab, [35, 20, 36, 20, 35])
  expect growth(tab) == "30 of 30"
}

test "a thread that's drawn straight across the rows winds in along the same line" {
  tab = open_game()
  (from, to) = (layout_of(tab).spot(92), layout_of(tab).spot(2))
  out = List.filled_by(9, eighths => from.toward(to, F64(eighths) / 8.0))
  drag_over(tab, out + out.reversed())
  expect growth(tab) == "30 of 30"
}

test "a thread that's drawn slowly to the acorn winds in along the same line" {
  tab = open_game()
  (from, to) = (layout_of(tab).spot(94), layout_of(tab).spot(64))

  // At one speed the way back brushes the pore that the way out did, and at the other it doesn't.
  events = each(20, 16)
  out = List.filled_by(events + 1, event => from.toward(to, F64(event) / F64(events)))
  drag_over(tab, out + out.reversed())
  expect growth(tab) == "30 of 30"
}

test "a thread winds in when the pointer comes back to where it was pressed, between two pores" {
  tab = open_game()
  layout = layout_of(tab)
  (from, to) = (beside(layout, 1, 2, 0.45), layout.spot(5))
  out = List.filled_by(9, eighths => from.toward(to, F64(eighths) / 8.0))
  drag_over(tab, out + out.reversed())
  expect growth(tab) == "30 of 30"
}

test "a detour grows as far as it can be paid for, and the page says why it stopped" {
  tab = open_game()
  drag_through(tab, [0, 14])
  drag_through(tab, [35, 36])
  expect growth(tab) == "1 of 30"
  drag_through(tab, [35, 20, 36])
  expect growth(tab) == "0 of 30"
  expect saved_strands(tab).last() == joining(35, 20)
  expect tab.is_visible(out_of_growth)
}

test "a loop that runs out of growth keeps what it could pay for, and the page says why" {
  tab = open_game()
  drag_through(tab, [0, 14])
  drag_through(tab, [35, 36])
  drag_through(tab, [38, 22, 37, 38])
  expect growth(tab) == "0 of 30"
  expect saved_strands(tab).last() == joining(38, 22)
  expect tab.is_visible(out_of_growth)
}

test "a loop that runs out of growth says so, though its last side brushes the pore before" {
  tab = open_game()
  drag_through(tab, [0, 14])
  layout = layout_of(tab)
  (start, second) = (beside(layout, 66, 67, 0.3), layout.spot(67))
  (third, inside) =
    (beside(layout, 81, 67, 0.3), layout.middle(joining(66, 81)).toward(second, 0.35))
  drag_over(tab, [start, second, third, inside, start])
  expect saved_strands(tab).last() == joining(66, 67)
  expect tab.is_visible(out_of_growth)
}

test "a loop that's traced through a knot doesn't vanish without a word" {
  tab = open_game()
  choose_log(tab, 4)
  drag_through(tab, [35, 36, 51, 50, 35])
  expect saved_strands(tab).first() == joining(35, 36)
  expect tab.is_visible("Nothing grows through a knot. Go round it.")
}

// Each walk needs a browser of its own, so drag.tests is where many more are tried.
test "any thread that's traced pore by pore grows just the strands that were traced" {
  set_time_limit(120s)
  seed = u32(each(0..12))
  tab = open_game(width: if seed % 4 < 2 { 1000 } else { 390 })
  pointer = Pointer.all[seed % 2]
  pores = ramble(seed)
  drag_over(tab, shaky_points(layout_of(tab), pores, seed), pointer: pointer)
  expect saved_strands(tab) == drawn(Level(""), [pores]).strands
}

test "a finger that slips a little as it taps still ends the thread" {
  tab = open_game(width: 390, height: 800)
  layout = layout_of(tab)
  drag_over(tab, [layout.spot(0)], pointer: :finger)
  between = [0.48, 0.52].map(share => layout.spot(5).toward(layout.spot(6), share))
  drag_over(tab, between, pointer: :finger)
  expect saved_strands(tab) == strands_along([0, 1, 2, 3, 4, 5, 6])
}

test "a tap that slips under a fifth of a step, any way, does what a still tap does at its end" {
  set_time_limit(120s)
  (pore, is_first) = (each(32, 38), each(false, true))
  tab = open_game()
  layout = layout_of(tab)
  for other in neighbors(pore) {
    // This crosses the border of a plain pore, and that of a mushroom's wider grip.
    slip = [beside(layout, pore, other, 0.44), beside(layout, pore, other, 0.63)]
    var grown = List<List<Strand>>()
    for tap in [slip[1..].list(), slip.list()] {
      if is_first { drag_over(tab, tap) }
      drag_over(tab, [layout.spot(95)])
      if not is_first { drag_over(tab, tap) }
      grown.push(saved_strands(tab))
      tab.press("ctrl+z")
    }

    expect grown[0].size > 1 and grown[1] == grown[0]
  }
}
