// Growth that's typed in the maker, with no Enter after it.
import test_tabs { BrowserTab, open_blank_tab }
import ./player {
  drag_through, figures, log, make_tiny, message, open_maker, pixel_of, standing, try_out,
}
import ./progress { Draft, Progress, Record }
import ./rules/design { Allowance, Design }
import ./rules/lattice { Pore, strands_along }
import ./rules/samples { tiny, triangle }
import ./stored { saved_design, store }

with test_tabs

type Device = mouse | touch
type Press = tap | drag | try_it | finish | brush | slugs | undo | name | forest

const limit = "A log's growth is a whole number from 1 to 99."

fn open_draft(device: Device) -> BrowserTab {
  tab = open_blank_tab()
  if device == :touch { tab.add_touch_screen() }
  if device == :touch { tab.resize(390, 800) } else { tab.resize(1000, 700) }
  tab.set_frame_rate(10)
  tab.visit("/")
  make_tiny(tab)
  press(tab, device, "Soft")
  tab
}

fn press(tab: BrowserTab, device: Device, button: Str) {
  if device == :touch { tab.tap(button) } else { tab.click(button) }
}

fn stroke(tab: BrowserTab, device: Device, from: Pore, to: Pore) {
  if device == :mouse { return drag_through(tab, [from, to]) }
  (start, end) = (pixel_of(tab, from), pixel_of(tab, to))
  tab.finger_down(log, start.x, start.y)
  if to != from { tab.finger_move(log, end.x, end.y) }
  tab.finger_up()
}

fn tiny_but(growth: Allowance, soft: [Pore]) -> Design {
  var design = Design { ..tiny(), growth }
  _ = design.apply(:stroke(:soft, soft))
  design
}

test "typed growth is undone after the paint that followed it, and outlasts a reload" {
  set_time_limit(120s)
  device = each(Device.all)
  tab = open_draft(device)
  tab.type("Growth", "46")
  stroke(tab, device, 3, 3)
  expect saved_design(tab) == tiny_but(46, [3])
  for growth in [Allowance(46), 30] {
    press(tab, device, "Undo")
    expect saved_design(tab) == tiny_but(growth, []) and tab.value("Growth") == "{growth}"
  }

  tab.type("Growth", "47")
  stroke(tab, device, 20, 22)
  tab.reload()
  open_maker(tab)
  expect saved_design(tab) == tiny_but(47, [20, 21, 22]) and tab.value("Growth") == "47"
}

test "growth that's refused stops the press that follows it, and no other" {
  set_time_limit(120s)
  device = each(Device.all)
  tab = open_draft(device)
  tab.type("Growth", "100")
  if each(true, false) { press(tab, device, "Try it") } else { stroke(tab, device, 3, 3) }
  expect message(tab) == limit and tab.value("Growth") == "30" and saved_design(tab) == tiny()
  press(tab, device, "Try it")
  expect figures(tab)[0] == "30 of 30"
  press(tab, device, "Edit")
  tab.type("Growth", "46")
  press(tab, device, "Try it")
  expect figures(tab)[0] == "46 of 46"
}

// Opens the draft Tiny, ready to be finished, and makes one press after typing.
fn type_and_press(tab: BrowserTab, device: Device, typed: Str, next: Press) {
  record = Record { points: 124, best: strands_along(triangle) }
  store(tab, Progress { draft: Draft { design: tiny(), record } })
  tab.reload()
  open_maker(tab)
  if next == :undo { press(tab, device, "Two slugs") }
  tab.type("Growth", typed)
  match next {
    :tap => stroke(tab, device, 120, 120)
    :drag => stroke(tab, device, 120, 121)
    :try_it => press(tab, device, "Try it")
    :finish => press(tab, device, "Finish")
    :brush => press(tab, device, "Knot")
    :slugs => press(tab, device, "Two slugs")
    :undo => press(tab, device, "Undo")
    :name => press(tab, device, "Name")
    :forest => press(tab, device, "Choose a log")
  }
}

test "any press comes after the growth that was typed, which is one Undo" {
  set_time_limit(180s)
  device = each(Device.all)
  tab = open_draft(device)
  for next in Press.all {
    type_and_press(tab, device, "46", next)
    expect saved_design(tab) == match next {
      :tap => tiny_but(46, [120])
      :drag => tiny_but(46, [120, 121])
      :slugs => Design { ..tiny(), growth: 46, slugs: 2 }
      :undo => Design { ..tiny(), slugs: 2 }
      else => tiny_but(46, [])
    }

    if next == :try_it { press(tab, device, "Edit") }
    if next == :forest { press(tab, device, "Close") }
    if next is :tap | :drag | :slugs {
      press(tab, device, "Undo")
      expect saved_design(tab) == tiny_but(46, [])
    }

    press(tab, device, "Undo")
    expect saved_design(tab) == tiny() and tab.value("Growth") == "30" and tab.is_disabled("Undo")
  }
}

test "whatever press follows growth that's refused, the page says why, and the draft keeps its try" {
  set_time_limit(180s)
  device = each(Device.all)
  tab = open_draft(device)
  for i, next in Press.all {
    type_and_press(tab, device, ["100", "", "0", "2.5"][i % 4], next)
    if next == :forest { expect tab.is_visible("The forest floor") }
    expect message(tab) == limit
    if next == :forest { press(tab, device, "Close") }
    expect tab.value("Growth") == "30"
    expect saved_design(tab) == Design { ..tiny(), slugs: if next == :slugs { 2 } else { 1 } }
    expect tab.is_enabled("Finish") == (next is not :slugs | :undo)
    if next == :brush { expect tab.attribute("Knot", "aria-pressed") == "true" }
  }
}

test "growth that a key had refused stops no later press or key" {
  set_time_limit(120s)
  tab = open_draft(:mouse)
  for key in ["enter", "tab"] {
    for is_click in [true, false] {
      tab.type("Growth", "100")
      tab.press(key)
      expect message(tab) == limit and tab.value("Growth") == "30"
      if is_click { tab.click("Try it") } else { tab.press_in(log, "t") }
      expect figures(tab)[0] == "30 of 30"
      tab.click("Edit")
    }
  }
}

test "a press in the field leaves what's typed, and one that's untouched follows another tab" {
  set_time_limit(120s)
  tab = open_draft(:touch)
  tab.type("Growth", "100")
  tab.tap("Growth")
  expect tab.value("Growth") == "100" and message(tab) != limit
  tab.type("Growth", "46")
  stroke(tab, :touch, 20, 21)
  draft = Draft { design: tiny_but(50, []), record: Record {} }
  store(tab, Progress { draft })
  expect tab.value("Growth") == "50"
  stroke(tab, :touch, 3, 3)
  expect saved_design(tab) == tiny_but(50, [3])
}

test "the same growth in another spelling is no edit, so the draft can still be finished" {
  set_time_limit(120s)
  device = each(Device.all)
  tab = open_draft(device)
  press(tab, device, "Try it")
  drag_through(tab, triangle)
  expect try_out(tab) == "124"
  press(tab, device, "Edit")
  tab.type("Growth", " 030 ")
  press(tab, device, "Finish")
  expect standing(tab) == ["Tiny", "30 of 30", "124"]
}
