import test_tabs { BrowserTab, css, open_tab }
import ./player { choose_log, drag_through, log, open_game, release_and_skip, screens }

with test_tabs

// The panel's narrowest padding is 8 pixels at the sides, and 6 above and below.
fn has_room(tab: BrowserTab, control: Str) -> Bool {
  (box, panel) = (tab.bounding_box(control), tab.bounding_box(css(".panel")))
  (left, top) = (box.x - panel.x, box.y - panel.y)
  (right, bottom) = (panel.width - box.width - left, panel.height - box.height - top)
  min(left, right) >= 8.0 and min(top, bottom) >= 6.0
}

// A space between two words of a label is about 4 pixels.
fn expect_figures_apart(tab: BrowserTab) {
  labels = tab.bounding_boxes(css(".figures dt"))
  expect labels.size == 3
  for i in 1..labels.size {
    expect labels[i].x - (labels[i - 1].x + labels[i - 1].width) >= 16.0
  }

  for i in 1..=3 {
    expect not tab.overflows_horizontally(css(".figures > :nth-child({i})"))
  }
}

test "the page opens on the first log" {
  expect open_tab("/").texts(css("h2")) == ["1. First Light"]
}

test "the legend gives each wood's price" {
  expect open_tab("/").texts(css(".legend li"))
    == ["soft 1", "firm 2", "heartwood 4", "knot blocks"]
}

test "the help opens by its key, and the game's keys rest until it's closed" {
  tab = open_tab("/")
  tab.press("?")
  expect tab.is_visible("Survive")
  tab.press("p")
  tab.press("escape")
  expect not tab.is_visible("Survive") and tab.attribute("Prune", "aria-pressed") == "false"
}

test "muting is remembered" {
  tab = open_tab("/")
  expect tab.attribute("Mute", "aria-pressed") == "false"
  tab.click("Mute")
  tab.reload()
  expect tab.attribute("Mute", "aria-pressed") == "true"
}

test "the page fits its screen, and the log stays put when the verdict comes" {
  set_time_limit(120s)
  (width, height) = each((360, 700), (800, 370), (700, 900), (1000, 700), (1200, 700))
  tab = open_game(width: width, height: height)
  choose_log(tab, 10)
  drag_through(tab, [16, 49])
  (board, release, panel) =
    (tab.bounding_box(log), tab.bounding_box("Release the slugs"), tab.bounding_box(css(".panel")))
  expect release.y + release.height <= panel.y + panel.height <= F64(height)
  expect not tab.overflows_horizontally(css("html"))
  release_and_skip(tab)
  expect tab.bounding_box(log) == board
}

test "the panel's buttons keep clear of its edges, on every shape of screen" {
  set_time_limit(120s)
  tab = open_game()
  choose_log(tab, 10)
  drag_through(tab, [16, 49])
  var buttons: List<Text> = ["Grow", "Clear the log", "Back to my best", "Release the slugs"]
  if each(false, true) {
    release_and_skip(tab)
    buttons = ["Elder's way", "Keep growing", "Next log"]
  }

  // These take in each mix of style.css's rules for width and height.
  short = [(800, 390), (480, 320), (568, 320), (1000, 390)]
  tall = [(360, 700), (700, 900), (1000, 700), (1200, 700)]
  for (width, height) in each(short, tall) {
    tab.resize(width, height)
    for button in buttons { expect has_room(tab, button) }
  }
}

test "the slugs' button is inside the panel on the narrowest phone" {
  tab = open_game(width: 320, height: 568)
  choose_log(tab, 10)
  expect has_room(tab, "Release the slugs")
}

test "all that's in the panel stays inside it, at any width of a phone or a tablet" {
  set_time_limit(120s)
  tab = open_game()
  choose_log(tab, 12)
  drag_through(tab, [77, 93])
  if each(false, true) { release_and_skip(tab) }

  // These go up in small steps through the phones, and then take each side of style.css's limits.
  for width in List.filled_by(9, i => 320 + 8 * i) + [430, 640, 641, 960, 961, 1152, 1153] {
    tab.resize(width, 700)
    panel = tab.bounding_box(css(".panel"))
    for box in tab.bounding_boxes(css(".panel :is(button, dt, dd, p, .total)")) {
      (left, top) = (box.x - panel.x, box.y - panel.y)
      room =
        min(min(left, panel.width - box.width - left), min(top, panel.height - box.height - top))
      expect room >= 2.0
    }
  }
}

test "the figures' labels don't run together on a wide, low screen" {
  expect_figures_apart(open_game(width: 1000, height: 390))
}

test "the figures are apart, and each stays in its own column, on any screen" {
  set_time_limit(120s)
  tab = open_game()
  choose_log(tab, 12)
  for (width, height) in screens() {
    tab.resize(width, height)
    expect_figures_apart(tab)
  }
}

test "on any touch screen, the panel's buttons are on show, apart, and big enough for a finger" {
  set_time_limit(120s)
  tab = open_game(pointer: :finger)
  choose_log(tab, 12)
  for (width, height) in screens() {
    tab.resize(width, height)
    panel = tab.bounding_box(css(".panel"))
    expect panel.x + panel.width <= F64(width) and panel.y + panel.height <= F64(height)
    expect has_room(tab, "Back to my best") and has_room(tab, "Release the slugs")
    for box in tab.bounding_boxes(css(".panel button")) {
      expect box.width >= 28.0 and box.height >= 38.0
    }

    boxes = tab.bounding_boxes(css(".panel :is(button, .figures)"))
    for i, a in boxes {
      for b in boxes[..i] {
        across = max(a.x - b.x - b.width, b.x - a.x - a.width)
        down = max(a.y - b.y - b.height, b.y - a.y - a.height)
        expect max(across, down) >= 0.0
      }
    }
  }
}

test "random use never makes the page panic" {
  set_time_limit(120s)
  tab = open_game()
  drag_through(tab, [64, 70])
  tab.run_random_steps(40)
}
