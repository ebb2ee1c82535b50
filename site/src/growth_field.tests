// Growth that's typed in the maker, with no Enter after it.
import test_tabs { BrowserTab }
import ./player {
  Pointer, drag_through, figures, log, make_tiny, message, open_game, open_maker, press, standing,
  try_out,
}
import ./progress { Draft, Progress, Record }
import ./rules/design { Allowance, Design }
import ./rules/lattice { Pore, strands_along }
import ./rules/samples { tiny, triangle }
import ./stored { saved_design, store }

with test_tabs

type Press = tap | drag | try_it | finish | brush | slugs | undo | name | forest

const limit = "A log's growth is a whole number from 1 to 99."

fn open_draft(pointer: Pointer) -> BrowserTab {
  (width, height) = if pointer == :finger { (390, 800) } else { (1000, 700) }
  tab = open_game(width: width, height: height, pointer: pointer)
  make_tiny(tab)
  press(tab, "Soft", pointer)
  tab
}

fn tiny_but(growth: Allowance, soft: [Pore]) -> Design {
  var design = Design { ..tiny(), growth }
  _ = design.apply(:stroke(:soft, soft))
  design
}

test "typed growth is undone after the paint that followed it, and outlasts a reload" {
  set_time_limit(120s)
  pointer = each(Pointer.all)
  tab = open_draft(pointer)
  tab.type("Growth", "46")
  drag_through(tab, [3], pointer: pointer)
  expect saved_design(tab) == tiny_but(46, [3])
  for growth in [Allowance(46), 30] {
    press(tab, "Undo", pointer)
    expect saved_design(tab) == tiny_but(growth, []) and tab.value("Growth") == "{growth}"
  }

  tab.type("Growth", "47")
  drag_through(tab, [20, 22], pointer: pointer)
  tab.reload()
  open_maker(tab)
  expect saved_design(tab) == tiny_but(47, [20, 21, 22]) and tab.value("Growth") == "47"
}

test "growth that's refused stops the press that follows it, and no other" {
  set_time_limit(120s)
  pointer = each(Pointer.all)
  tab = open_draft(pointer)
  tab.type("Growth", "100")
  if each(true, false) {
    press(tab, "Try it", pointer)
  } else {
    drag_through(tab, [3], pointer: pointer)
  }

  expect message(tab) == limit and tab.value("Growth") == "30" and saved_design(tab) == tiny()
  press(tab, "Try it", pointer)
  expect figures(tab)[0] == "30 of 30"
  press(tab, "Edit", pointer)
  tab.type("Growth", "46")
  press(tab, "Try it", pointer)
  expect figures(tab)[0] == "46 of 46"
}

// Opens the draft Tiny, ready to be finished, and makes one press after typing.
fn type_and_press(tab: BrowserTab, pointer: Pointer, typed: Str, next: Press) {
  record = Record { points: 124, best: strands_along(triangle) }
  store(tab, Progress { draft: Draft { design: tiny(), record } })
  tab.reload()
  open_maker(tab)
  if next == :undo { press(tab, "Two slugs", pointer) }
  tab.type("Growth", typed)
  match next {
    :tap => drag_through(tab, [120], pointer: pointer)
    :drag => drag_through(tab, [120, 121], pointer: pointer)
    :try_it => press(tab, "Try it", pointer)
    :finish => press(tab, "Finish", pointer)
    :brush => press(tab, "Knot", pointer)
    :slugs => press(tab, "Two slugs", pointer)
    :undo => press(tab, "Undo", pointer)
    :name => press(tab, "Name", pointer)
    :forest => press(tab, "Choose a log", pointer)
  }
}

test "any press comes after the growth that was typed, which is one Undo" {
  set_time_limit(180s)
  pointer = each(Pointer.all)
  tab = open_draft(pointer)
  for next in Press.all {
    type_and_press(tab, pointer, "46", next)
    expect saved_design(tab) == match next {
      :tap => tiny_but(46, [120])
      :drag => tiny_but(46, [120, 121])
      :slugs => Design { ..tiny(), growth: 46, slugs: 2 }
      :undo => Design { ..tiny(), slugs: 2 }
      else => tiny_but(46, [])
    }

    if next == :try_it { press(tab, "Edit", pointer) }
    if next == :forest { press(tab, "Close", pointer) }
    if next is :tap | :drag | :slugs {
      press(tab, "Undo", pointer)
      expect saved_design(tab) == tiny_but(46, [])
    }

    press(tab, "Undo", pointer)
    expect saved_design(tab) == tiny() and tab.value("Growth") == "30" and tab.is_disabled("Undo")
  }
}

test "whatever press follows growth that's refused, the page says why, and the draft keeps its try" {
  set_time_limit(180s)
  pointer = each(Pointer.all)
  tab = open_draft(pointer)
  for i, next in Press.all {
    type_and_press(tab, pointer, ["100", "", "0", "2.5"][i % 4], next)
    if next == :forest { expect tab.is_visible("The forest floor") }
    expect message(tab) == limit
    if next == :forest { press(tab, "Close", pointer) }
    expect tab.value("Growth") == "30"
    expect saved_design(tab) == Design { ..tiny(), slugs: if next == :slugs { 2 } else { 1 } }
    expect tab.is_enabled("Finish") == (next is not :slugs | :undo)
    if next == :brush { expect tab.attribute("Knot", "aria-pressed") == "true" }
  }
}

test "growth that a key had refused stops no later press or key" {
  set_time_limit(120s)
  tab = open_draft(:mouse)
  for key in ["enter", "tab"] {
    for is_click in [true, false] {
      tab.type("Growth", "100")
      tab.press(key)
      expect message(tab) == limit and tab.value("Growth") == "30"
      if is_click { tab.click("Try it") } else { tab.press_in(log, "t") }
      expect figures(tab)[0] == "30 of 30"
      tab.click("Edit")
    }
  }
}

test "a press in the field leaves what's typed, and one that's untouched follows another tab" {
  set_time_limit(120s)
  tab = open_draft(:finger)
  tab.type("Growth", "100")
  tab.tap("Growth")
  expect tab.value("Growth") == "100" and message(tab) != limit
  tab.type("Growth", "46")
  drag_through(tab, [20, 21], pointer: :finger)
  draft = Draft { design: tiny_but(50, []), record: Record {} }
  store(tab, Progress { draft })
  expect tab.value("Growth") == "50"
  drag_through(tab, [3], pointer: :finger)
  expect saved_design(tab) == tiny_but(50, [3])
}

test "the same growth in another spelling is no edit, so the draft can still be finished" {
  set_time_limit(120s)
  pointer = each(Pointer.all)
  tab = open_draft(pointer)
  press(tab, "Try it", pointer)
  drag_through(tab, triangle)
  expect try_out(tab) == "124"
  press(tab, "Edit", pointer)
  tab.type("Growth", " 030 ")
  press(tab, "Finish", pointer)
  expect standing(tab) == ["Tiny", "30 of 30", "124"]
}
