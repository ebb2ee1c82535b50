// Growth that's typed in the maker, with no Enter after it.
import test_tabs { BrowserTab, open_blank_tab }
import ./player {
  drag_through, figures, log, make_tiny, message, open_maker, pixel_of, saved_design,
}
import ./rules/design { Allowance, Design }
import ./rules/lattice { Pore }
import ./rules/samples { tiny }

with test_tabs

type Device = mouse | touch

const limit = "A log's growth is a whole number from 1 to 99."

fn open_draft(device: Device) -> BrowserTab {
  tab = open_blank_tab()
  if device == :touch { tab.add_touch_screen() }
  if device == :touch { tab.resize(390, 800) } else { tab.resize(1000, 700) }
  tab.set_frame_rate(10)
  tab.visit("/")
  make_tiny(tab)
  press(tab, device, "Soft")
  tab
}

fn press(tab: BrowserTab, device: Device, button: Str) {
  if device == :touch { tab.tap(button) } else { tab.click(button) }
}

fn stroke(tab: BrowserTab, device: Device, from: Pore, to: Pore) {
  if device == :mouse { return drag_through(tab, [from, to]) }
  (start, end) = (pixel_of(tab, from), pixel_of(tab, to))
  tab.finger_down(log, start.x, start.y)
  if to != from { tab.finger_move(log, end.x, end.y) }
  tab.finger_up()
}

fn tiny_but(growth: Allowance, soft: [Pore]) -> Design {
  var design = Design { ..tiny(), growth }
  _ = design.apply(:stroke(:soft, soft))
  design
}

test "typed growth is undone after the paint that followed it, and outlasts a reload" {
  set_time_limit(120s)
  device = each(Device.all)
  tab = open_draft(device)
  tab.type("Growth", "46")
  stroke(tab, device, 3, 3)
  expect saved_design(tab) == tiny_but(46, [3])
  for growth in [Allowance(46), 30] {
    press(tab, device, "Undo")
    expect saved_design(tab) == tiny_but(growth, []) and tab.value("Growth") == "{growth}"
  }

  tab.type("Growth", "47")
  stroke(tab, device, 20, 22)
  tab.reload()
  open_maker(tab)
  expect saved_design(tab) == tiny_but(47, [20, 21, 22]) and tab.value("Growth") == "47"
}

test "growth that's refused stops the press that follows it, and no other" {
  set_time_limit(120s)
  device = each(Device.all)
  tab = open_draft(device)
  tab.type("Growth", "100")
  if each(true, false) { press(tab, device, "Try it") } else { stroke(tab, device, 3, 3) }
  expect message(tab) == limit and tab.value("Growth") == "30" and saved_design(tab) == tiny()
  press(tab, device, "Try it")
  expect figures(tab)[0] == "30 of 30"
  press(tab, device, "Edit")
  tab.type("Growth", "46")
  press(tab, device, "Try it")
  expect figures(tab)[0] == "46 of 46"
}
