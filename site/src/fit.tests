// The maker and made logs fit any screen, however much is in them.
import test_tabs { BoundingBox, BrowserTab, css, wait }
import ./picture/layout { Point }
import ./player {
  Pointer, color_at, copied_link, drag_through, figures, layout_of, link_to, make_tiny, open_game,
  open_maker, paint, painted_alight, release_and_skip, screens, standing, try_out, type_growth,
}
import ./puzzles/code { Code }
import ./rules/design { Design }
import ./rules/lattice { Pore }
import ./rules/samples { crowded, mesh }

with test_tabs

const widest_name = "W".repeat(30)

fn is_within(box: BoundingBox, outer: BoundingBox) -> Bool {
  box.x >= outer.x
    and box.y >= outer.y
    and box.x + box.width <= outer.x + outer.width
    and box.y + box.height <= outer.y + outer.height
}

fn expect_apart_within(tab: BrowserTab, selector: Str, outer: BoundingBox) {
  boxes = tab.bounding_boxes(css(selector)).filter(box => box.width > 0.0)
  expect not boxes.is_empty()
  for i, a in boxes {
    expect is_within(a, outer)
    for b in boxes[..i] {
      across = max(a.x - b.x - b.width, b.x - a.x - a.width)
      down = max(a.y - b.y - b.height, b.y - a.y - a.height)
      expect max(across, down) >= -0.1
    }
  }
}

fn expect_fits(tab: BrowserTab, width: Int, height: Int) {
  tab.resize(width, height)
  screen = BoundingBox { x: 0.0, y: 0.0, width: F64(width), height: F64(height) }
  expect_apart_within(tab, ".masthead :is(h1, h2, button), .message, #log, .panel", screen)
  expect_apart_within(tab, ".panel :is(button, input)", tab.bounding_box(css(".panel")))
  expect not tab.overflows_horizontally(css("html"))
}

test "the maker fits any screen, editing or trying, with the widest name" {
  set_time_limit(180s)
  pointer = each(Pointer.all)
  tab = open_game(pointer: pointer)
  make_tiny(tab)
  tab.type("Name", widest_name)
  for (width, height) in screens() {
    expect_fits(tab, width, height)
    for box in tab.bounding_boxes(css(".panel :is(button, input), .draft-buttons button")) {
      expect pointer == :mouse or (box.width >= 28.0 and box.height >= 38.0)
    }
  }

  tab.click("Try it")
  for (width, height) in screens() { expect_fits(tab, width, height) }
}

test "a made log with the widest name fits any screen, and so do its dialogs" {
  set_time_limit(180s)
  tab = open_game(pointer: each(Pointer.all))
  tab.visit(link_to(Code(Design { ..crowded(), name: widest_name }, mesh())))
  for (width, height) in screens() { expect_fits(tab, width, height) }
  tab.resize(320, 640)
  for steps in [
    ["Choose a log", "Remove {widest_name}"],
    ["Cancel", "Copy link to {widest_name}"],
  ] {
    for step in steps { tab.click(step) }
    expect tab.count(css("dialog")) == 2 and not tab.overflows_horizontally(css("dialog"))
    expect not tab.overflows_horizontally(css(".making button + button"))
    expect tab.bounding_boxes(css("dialog")).all(box => box.x >= 0.0 and box.x + box.width <= 320.0)
  }
}

test "the fullest log can be made, and its link opens it whole in another browser" {
  set_time_limit(180s)
  tab = open_game()
  open_maker(tab)
  for row in 0..9 { drag_through(tab, [Pore(15 * row), Pore(15 * row + 14)]) }
  for pore in crowded().level().food { paint(tab, "Food", [pore]) }
  paint(tab, "Mushroom", [1, 12])
  type_growth(tab, "99")
  tab.click("Two slugs")
  tab.type("Name", crowded().name)
  tab.click("Try it")

  // These are the three rows, and the zigzags between them.
  for ends in [[0, 14], [15, 29], [30, 43]] { drag_through(tab, ends.map(end => Pore(end))) }
  for row in [0, 30] {
    drag_through(tab, List.filled_by(30, i => Pore(i / 2 + if i % 2 == 0 { row } else { 15 })))
  }

  expect figures(tab) == ["0 of 99", "12 of 12"] and try_out(tab) == "1200"
  tab.click("Finish")
  tab.click("Copy link")
  link = copied_link(tab)
  expect link == link_to(Code(crowded(), mesh())) and link.size < 1000

  friend = open_game(browser: "friend's", address: link)
  expect standing(friend) == [crowded().name, "99 of 99", "1200"]
  drag_through(friend, [60, 61])
  release_and_skip(friend)
  friend.click("Elder's way")
  level = crowded().level()
  for (width, height) in [(1000, 700), (320, 640)] {
    expect_fits(friend, width, height)
    wait(2s)
    expect painted_alight(friend, level.mushrooms) == level.mushrooms
    for pore in level.food {
      spot = layout_of(friend).spot(pore)
      for side in [-0.26, 0.26] { expect color_at(friend, spot + Point(side, 0.0)).r > 170 }
    }
  }
}

test "a log can be renamed by touch, and its card's buttons and the dialog fit any screen" {
  set_time_limit(180s)
  tab = open_game(pointer: :finger)
  tab.visit(link_to(Code(crowded(), mesh())))
  tab.resize(320, 640)
  tab.tap("Choose a log")
  tab.tap("Rename {crowded().name}")
  tab.type("New name", widest_name + "W")
  tab.tap("Save")
  for (width, height) in screens() {
    tab.resize(width, height)
    screen = BoundingBox { x: 0.0, y: 0.0, width: F64(width), height: F64(height) }
    box = tab.bounding_box(css(".renaming"))
    expect is_within(box, screen)
    expect_apart_within(tab, ".renaming :is(h2, input, p, button)", box)
  }

  tab.resize(320, 640)
  tab.tap("New name")
  tab.type("New name", widest_name)
  tab.tap("Save")
  expect tab.texts(css("#made strong")) == [widest_name]
  for (width, height) in screens() {
    tab.resize(width, height)
    expect_apart_within(tab, "#made button", tab.bounding_box(css("#made li")))
    expect not tab.overflows_horizontally(css("dialog"))
    expect tab.bounding_boxes(css("#made button"))
      .all(box => box.width >= 28.0 and box.height >= 38.0)
  }
}
