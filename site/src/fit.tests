// Each part of the page fits any screen, however much is in it.
import test_tabs { BoundingBox, BrowserTab, css, wait }
import ./picture/layout { Point }
import ./player {
  Pointer, choose_log, color_at, copied_link, drag_through, figures, layout_of, link_to, log,
  make_tiny, open_game, open_maker, paint, painted_alight, pixel_of, release_and_skip, standing,
  try_out, type_growth,
}
import ./puzzles/code { Code }
import ./rules/design { Design }
import ./rules/lattice { Pore }
import ./rules/samples { crowded, mesh }

with test_tabs

const widest_name = "W".repeat(30)

// Phones both ways up, and each side of style.css's limits for width and height.
fn screens() -> List<(Int, Int)> {
  widths = [320, 340, 356, 357, 375, 430, 640, 641, 960, 961, 1152, 1153, 1400]
  widths.map(width => (width, 700))
    + [(480, 320), (568, 320), (844, 390), (1000, 390), (1400, 480), (900, 481)]
}

fn is_within(box: BoundingBox, outer: BoundingBox) -> Bool {
  box.x >= outer.x
    and box.y >= outer.y
    and box.x + box.width <= outer.x + outer.width
    and box.y + box.height <= outer.y + outer.height
}

fn expect_apart(boxes: [BoundingBox]) {
  for i, a in boxes {
    for b in boxes[..i] {
      across = max(a.x - b.x - b.width, b.x - a.x - a.width)
      down = max(a.y - b.y - b.height, b.y - a.y - a.height)
      expect max(across, down) >= 0.0
    }
  }
}

fn expect_apart_within(tab: BrowserTab, selector: Str, outer: BoundingBox) {
  boxes = tab.bounding_boxes(css(selector)).filter(box => box.width > 0.0)
  expect not boxes.is_empty() and boxes.all(box => is_within(box, outer))
  expect_apart(boxes)
}

fn expect_finger_sized(tab: BrowserTab, selector: Str) {
  for box in tab.bounding_boxes(css(selector)) { expect box.width >= 28.0 and box.height >= 38.0 }
}

fn expect_fits(tab: BrowserTab, width: Int, height: Int) {
  tab.resize(width, height)
  screen = BoundingBox { x: 0.0, y: 0.0, width: F64(width), height: F64(height) }
  expect_apart_within(tab, ".masthead :is(h1, h2, button), .message, #log, .panel", screen)
  expect_apart_within(tab, ".panel :is(button, input)", tab.bounding_box(css(".panel")))
  expect not tab.overflows_horizontally(css("html"))
}

// The panel's narrowest padding is 8 pixels at the sides, and 6 above and below.
fn has_room(tab: BrowserTab, control: Str) -> Bool {
  (box, panel) = (tab.bounding_box(control), tab.bounding_box(css(".panel")))
  (left, top) = (box.x - panel.x, box.y - panel.y)
  (right, bottom) = (panel.width - box.width - left, panel.height - box.height - top)
  min(left, right) >= 8.0 and min(top, bottom) >= 6.0
}

// A space between two words of a label is about 4 pixels.
fn expect_figures_apart(tab: BrowserTab) {
  labels = tab.bounding_boxes(css(".figures dt"))
  expect labels.size == 3
  for i in 1..labels.size {
    expect labels[i].x - (labels[i - 1].x + labels[i - 1].width) >= 16.0
  }

  for i in 1..=3 {
    expect not tab.overflows_horizontally(css(".figures > :nth-child({i})"))
  }
}

test "the page fits its screen, and the log stays put when the verdict comes" {
  set_time_limit(120s)
  (width, height) = each((360, 700), (800, 370), (700, 900), (1000, 700), (1200, 700))
  tab = open_game(width: width, height: height)
  choose_log(tab, 10)
  drag_through(tab, [16, 49])
  (board, release, panel) =
    (tab.bounding_box(log), tab.bounding_box("Release the slugs"), tab.bounding_box(css(".panel")))
  expect release.y + release.height <= panel.y + panel.height <= F64(height)
  expect not tab.overflows_horizontally(css("html"))
  release_and_skip(tab)
  expect tab.bounding_box(log) == board
}

test "the panel's buttons keep clear of its edges, on every shape of screen" {
  set_time_limit(120s)
  tab = open_game()
  choose_log(tab, 10)
  drag_through(tab, [16, 49])
  var buttons: List<Text> = ["Grow", "Clear the log", "Back to my best", "Release the slugs"]
  if each(false, true) {
    release_and_skip(tab)
    buttons = ["Elder's way", "Keep growing", "Next log"]
  }

  // These take in each mix of style.css's rules for width and height.
  short = [(800, 390), (480, 320), (568, 320), (1000, 390)]
  tall = [(360, 700), (700, 900), (1000, 700), (1200, 700)]
  for (width, height) in each(short, tall) {
    tab.resize(width, height)
    for button in buttons { expect has_room(tab, button) }
  }
}

test "the slugs' button is inside the panel on the narrowest phone" {
  tab = open_game(width: 320, height: 568)
  choose_log(tab, 10)
  expect has_room(tab, "Release the slugs")
}

test "all that's in the panel stays inside it, at any width of a phone or a tablet" {
  set_time_limit(120s)
  tab = open_game()
  choose_log(tab, 12)
  drag_through(tab, [77, 93])
  if each(false, true) { release_and_skip(tab) }

  // These go up in small steps through the phones, and then take each side of style.css's limits.
  for width in List.filled_by(9, i => 320 + 8 * i) + [430, 640, 641, 960, 961, 1152, 1153] {
    tab.resize(width, 700)
    panel = tab.bounding_box(css(".panel"))
    for box in tab.bounding_boxes(css(".panel :is(button, dt, dd, p, .total)")) {
      (left, top) = (box.x - panel.x, box.y - panel.y)
      room =
        min(min(left, panel.width - box.width - left), min(top, panel.height - box.height - top))
      expect room >= 2.0
    }
  }
}

test "the figures' labels don't run together on a wide, low screen" {
  expect_figures_apart(open_game(width: 1000, height: 390))
}

test "the figures are apart, and each stays in its own column, on any screen" {
  set_time_limit(120s)
  tab = open_game()
  choose_log(tab, 12)
  for (width, height) in screens() {
    tab.resize(width, height)
    expect_figures_apart(tab)
  }
}

test "on any touch screen, the panel's buttons are on show, apart, and big enough for a finger" {
  set_time_limit(120s)
  tab = open_game(pointer: :finger)
  choose_log(tab, 12)
  for (width, height) in screens() {
    tab.resize(width, height)
    panel = tab.bounding_box(css(".panel"))
    expect panel.x + panel.width <= F64(width) and panel.y + panel.height <= F64(height)
    expect has_room(tab, "Back to my best") and has_room(tab, "Release the slugs")
    expect_finger_sized(tab, ".panel button")
    expect_apart(tab.bounding_boxes(css(".panel :is(button, .figures)")))
  }
}

test "the warning covers no pore and none of the panel, on any screen" {
  set_time_limit(120s)
  tab = open_game()
  tab.set_storage_full(true)
  drag_through(tab, [0, 1])
  wait(1s)
  for (width, height) in screens() {
    tab.resize(width, height)
    toast = tab.bounding_box(css(".toast"))
    expect toast.x >= 0.0 and toast.y + toast.height <= F64(height)
    expect not toast.overlaps(tab.bounding_box(css(".panel")))
    for corner in [Pore(119), 134] {
      expect tab.bounding_box(log).y + pixel_of(tab, corner).y < toast.y
    }
  }
}

test "the maker fits any screen, editing or trying, with the widest name" {
  set_time_limit(180s)
  pointer = each(Pointer.all)
  tab = open_game(pointer: pointer)
  make_tiny(tab)
  tab.type("Name", widest_name)
  for (width, height) in screens() {
    expect_fits(tab, width, height)
    if pointer == :finger {
      expect_finger_sized(tab, ".panel :is(button, input), .draft-buttons button")
    }
  }

  tab.click("Try it")
  for (width, height) in screens() { expect_fits(tab, width, height) }
}

test "a made log with the widest name fits any screen, and so do its dialogs" {
  set_time_limit(180s)
  tab = open_game(pointer: each(Pointer.all))
  tab.visit(link_to(Code(Design { ..crowded(), name: widest_name }, mesh())))
  for (width, height) in screens() { expect_fits(tab, width, height) }
  tab.resize(320, 640)
  for steps in [
    ["Choose a log", "Remove {widest_name}"],
    ["Cancel", "Copy link to {widest_name}"],
  ] {
    for step in steps { tab.click(step) }
    expect tab.count(css("dialog")) == 2 and not tab.overflows_horizontally(css("dialog"))
    expect not tab.overflows_horizontally(css(".making button + button"))
    expect tab.bounding_boxes(css("dialog")).all(box => box.x >= 0.0 and box.x + box.width <= 320.0)
  }
}

test "the fullest log can be made, and its link opens it whole in another browser" {
  set_time_limit(180s)
  tab = open_game()
  open_maker(tab)
  for row in 0..9 { drag_through(tab, [Pore(15 * row), Pore(15 * row + 14)]) }
  for pore in crowded().level().food { paint(tab, "Food", [pore]) }
  paint(tab, "Mushroom", [1, 12])
  type_growth(tab, "99")
  tab.click("Two slugs")
  tab.type("Name", crowded().name)
  tab.click("Try it")

  // These are the three rows, and the zigzags between them.
  for ends in [[0, 14], [15, 29], [30, 43]] { drag_through(tab, ends.map(end => Pore(end))) }
  for row in [0, 30] {
    drag_through(tab, List.filled_by(30, i => Pore(i / 2 + if i % 2 == 0 { row } else { 15 })))
  }

  expect figures(tab) == ["0 of 99", "12 of 12"] and try_out(tab) == "1200"
  tab.click("Finish")
  tab.click("Copy link")
  link = copied_link(tab)
  expect link == link_to(Code(crowded(), mesh())) and link.size < 1000

  friend = open_game(browser: "friend's", address: link)
  expect standing(friend) == [crowded().name, "99 of 99", "1200"]
  drag_through(friend, [60, 61])
  release_and_skip(friend)
  friend.click("Elder's way")
  level = crowded().level()
  for (width, height) in [(1000, 700), (320, 640)] {
    expect_fits(friend, width, height)
    wait(2s)
    expect painted_alight(friend, level.mushrooms) == level.mushrooms
    for pore in level.food {
      spot = layout_of(friend).spot(pore)
      for side in [-0.26, 0.26] { expect color_at(friend, spot + Point(side, 0.0)).r > 170 }
    }
  }
}

test "a log can be renamed by touch, and its card's buttons and the dialog fit any screen" {
  set_time_limit(180s)
  tab = open_game(pointer: :finger)
  tab.visit(link_to(Code(crowded(), mesh())))
  tab.resize(320, 640)
  tab.tap("Choose a log")
  tab.tap("Rename {crowded().name}")
  tab.type("New name", widest_name + "W")
  tab.tap("Save")
  for (width, height) in screens() {
    tab.resize(width, height)
    screen = BoundingBox { x: 0.0, y: 0.0, width: F64(width), height: F64(height) }
    box = tab.bounding_box(css(".renaming"))
    expect is_within(box, screen)
    expect_apart_within(tab, ".renaming :is(h2, input, p, button)", box)
  }

  tab.resize(320, 640)
  tab.tap("New name")
  tab.type("New name", widest_name)
  tab.tap("Save")
  expect tab.texts(css("#made strong")) == [widest_name]
  for (width, height) in screens() {
    tab.resize(width, height)
    expect_apart_within(tab, "#made button", tab.bounding_box(css("#made li")))
    expect not tab.overflows_horizontally(css("dialog"))
    expect_finger_sized(tab, "#made button")
  }
}
