// Steps and questions that the page tests share. stored.tests has those about the browser's save.
import math { tau }
import random
import test_tabs { BrowserTab, TestColor, css, open_blank_tab }
import ./picture/layout { Layout, Point, heading }
import ./puzzles/code { Code }
import ./rules/lattice { Pore, steps_between, strands_along }
import ./rules/level { Wood }
import ./rules/samples { diamond, tiny }

pub type Pointer = mouse | finger

pub const log = css("#log")

// In the first log the food is at 64, and the mushrooms are at 38, 70 and 97. Each of these halves
// of its ring of soft wood costs 8.
pub const upper_half: List<Pore> = [64, 35, 39, 70]
pub const lower_half: List<Pore> = [70, 99, 95, 64]

// The whole ring, pore by pore, scores 314. The fork costs 9, and scores 121.
pub const ring: List<List<Pore>> = [
  [64, 49, 35, 36, 37, 38, 39, 54, 70],
  [70, 84, 99, 98, 97, 96, 95, 79, 64],
]

pub const fork: List<List<Pore>> = [[64, 49, 35, 36, 37, 38], [64, 79, 95, 96, 97]]
const first_landmarks: List<Pore> = [64, 38, 70, 97]

pub fn tiny_with(elder: [Pore]) -> Code { Code(tiny(), strands_along(elder)) }

pub fn link_to(code: Code) -> Text { "/#{code.code}" }

// The link that "Copy link" is showing, as an address to visit.
pub fn copied_link(tab: BrowserTab) -> Text {
  "/#{tab.value("Link").cut('#').1 else panic("the link has no log")}"
}

pub fn open_game(
  width: Int = 1000,
  height: Int = 700,
  browser: Str = "tab",
  address: Str = "/",
  pointer: Pointer = :mouse,
) -> BrowserTab {
  tab = open_blank_tab(browser: browser)
  if pointer == :finger { tab.add_touch_screen() }
  tab.resize(width, height)
  tab.set_frame_rate(10)
  tab.visit(address)
  tab
}

pub fn layout_of(tab: BrowserTab) -> Layout {
  box = tab.bounding_box(log)
  Layout(box.width, box.height)
}

pub fn pixel_at(tab: BrowserTab, point: Point) -> Point {
  point * (tab.bounding_box(log).width / layout_of(tab).width())
}

pub fn pixel_of(tab: BrowserTab, pore: Pore) -> Point { pixel_at(tab, layout_of(tab).spot(pore)) }

pub fn point_at(tab: BrowserTab, pore: Pore) {
  pixel = pixel_of(tab, pore)
  tab.point_at(log, pixel.x, pixel.y)
}

pub fn press(tab: BrowserTab, control: Str, pointer: Pointer) {
  if pointer == :finger { tab.tap(control) } else { tab.click(control) }
}

// Goes straight from each point of the picture to the next, and doesn't let go.
fn hold_over(tab: BrowserTab, points: [Point], pointer: Pointer) {
  for i, point in points {
    pixel = pixel_at(tab, point)
    match pointer {
      :mouse => {
        tab.point_at(log, pixel.x, pixel.y)
        if i == 0 { tab.pointer_down() }
      }
      :finger if i == 0 => tab.finger_down(log, pixel.x, pixel.y)
      :finger => if point != points[i - 1] { tab.finger_move(log, pixel.x, pixel.y) }
    }
  }
}

pub fn drag_over(tab: BrowserTab, points: [Point], pointer: Pointer = :mouse) {
  hold_over(tab, points, pointer)
  if pointer == :finger { tab.finger_up() } else { tab.pointer_up() }
}

pub fn hold_through(tab: BrowserTab, pores: [Pore], pointer: Pointer = :mouse) {
  hold_over(tab, spots_of(tab, pores), pointer)
}

// With just one pore, this is a tap.
pub fn drag_through(tab: BrowserTab, pores: [Pore], pointer: Pointer = :mouse) {
  drag_over(tab, spots_of(tab, pores), pointer: pointer)
}

fn spots_of(tab: BrowserTab, pores: [Pore]) -> List<Point> {
  layout = layout_of(tab)
  pores.map(pore => layout.spot(pore))
}

// Where a shaky hand goes as it traces these pores in the first log. It misses each by almost a
// third of a step, except where README.md's limits say that it would draw something else.
pub fn shaky_points(layout: Layout, pores: [Pore], seed: u32) -> List<Point> {
  // A mushroom beside the first step would catch the press.
  var misses = List.filled_by(pores.size, i => if i < 2 { 0.2 } else { 0.32 })

  // Food, mushrooms and the thread's own earlier pores are kept even if they're only brushed.
  for i in 1..pores.size {
    kept = first_landmarks + pores[..max(i - 2, 0)]
    if kept.any(pore => pores[i - 1..i + 1].all(end => steps_between(pore, end) == 1)) {
      misses[i - 1] = 0.1
      misses[i] = 0.1
    }
  }

  var rng = random.stream(seed, 2), points = List<Point>()
  for i, pore in pores {
    points.push(layout.spot(pore) + heading(tau * rng.float()) * misses[i])
  }

  points
}

pub fn choose_log(tab: BrowserTab, number: Int) {
  tab.click("Choose a log")
  tab.click(css("#log-{number}"))
}

pub fn open_maker(tab: BrowserTab) {
  tab.click("Choose a log")
  tab.click("Make a log")
}

pub fn paint(tab: BrowserTab, brush: Str, pores: [Pore], pointer: Pointer = :mouse) {
  press(tab, brush, pointer)
  drag_through(tab, pores, pointer: pointer)
}

pub fn type_growth(tab: BrowserTab, growth: Str) {
  tab.type("Growth", growth)
  tab.press("enter")
}

pub fn make_tiny(tab: BrowserTab) {
  open_maker(tab)
  tab.type("Name", "Tiny")
  paint(tab, "Food", [64])
  paint(tab, "Mushroom", [65])
}

pub fn message(tab: BrowserTab) -> Text { tab.texts(css(".message"))[0] }

// Tells a wood by its color, just beside the pore.
pub fn painted_wood(tab: BrowserTab, pore: Pore) -> Wood {
  pixel = pixel_at(tab, layout_of(tab).spot(pore) + Point(0.1, 0.1))
  color = tab.color_at(css("canvas[aria-hidden]"), pixel.x, pixel.y)
  if color.r < 15 { return :knot }
  if color.r > 2 * color.g { return :heartwood }
  if color.g > 40 { :soft } else { :firm }
}

pub fn choose_made_log(tab: BrowserTab, place: Int) {
  tab.click("Choose a log")
  tab.click(css("#made li:nth-child({place}) .log-card"))
}

// Each made log's name, par, points and stars, as the forest floor lists them.
pub fn made_logs(tab: BrowserTab) -> List<Text> {
  tab.click("Choose a log")
  logs = List.filled_by(tab.count(css("#made li")), i => {
    card = "#made li:nth-child({i + 1})"
    facts = tab.texts(css("{card} :is(strong, .par, .best)")).filter(fact => not fact.is_empty())
    "{facts.join(", ")}, {tab.count(css("{card} .earned"))} stars"
  })

  tab.click("Close")
  logs
}

// The log's title, the growth that's left, and its par.
pub fn standing(tab: BrowserTab) -> List<Text> { tab.texts(css("h2, #growth, #target")) }

// Releases the slug, goes back to growing, and returns the points.
pub fn try_out(tab: BrowserTab) -> Text {
  release_and_skip(tab)
  points = tab.texts(css("#points"))[0]
  tab.click("Keep growing")
  points
}

pub fn release_and_skip(tab: BrowserTab) {
  tab.press("s")
  tab.click("Skip")
}

// The growth that's left, and how many mushrooms glow.
pub fn figures(tab: BrowserTab) -> List<Text> { tab.texts(css("#growth, #glowing")) }

pub fn color_at(tab: BrowserTab, point: Point) -> TestColor {
  pixel = pixel_at(tab, point)
  tab.color_at(log, pixel.x, pixel.y)
}

// Reads from the canvas which of these mushrooms have a green cap.
pub fn painted_alight(tab: BrowserTab, mushrooms: [Pore]) -> List<Pore> {
  var alight = List<Pore>()
  for mushroom in mushrooms {
    cap = color_at(tab, layout_of(tab).spot(mushroom) - Point(0.0, 0.33))
    if cap.g > 220 and cap.r < 160 { alight.push(mushroom) }
  }

  alight
}

pub fn finish_like_tiny(tab: BrowserTab, name: Str, elder: [Pore], growth: Str = "30") {
  make_tiny(tab)
  tab.type("Name", name)
  type_growth(tab, growth)
  tab.click("Try it")
  drag_through(tab, elder)
  _ = try_out(tab)
  tab.click("Finish")
}

pub fn open_tiny() -> BrowserTab {
  tab = open_game()
  finish_like_tiny(tab, "Tiny", diamond)
  tab
}

pub fn begin_renaming(tab: BrowserTab, name: Str) {
  tab.click("Choose a log")
  tab.click("Rename {name}")
}

pub fn rename(tab: BrowserTab, from: Str, to: Str) {
  begin_renaming(tab, from)
  tab.type("New name", to)
  tab.click("Save")
  tab.click("Close")
}

pub fn names_on_cards(tab: BrowserTab) -> List<Text> { tab.texts(css("#made strong")) }

pub fn remove(tab: BrowserTab, name: Str) {
  for step in ["Choose a log", "Remove {name}", "Remove", "Close"] { tab.click(step) }
}

// The points and stars that the forest shows for a log.
pub fn earned(tab: BrowserTab, number: Int) -> (Text, Int) {
  tab.click("Choose a log")
  shown = (tab.texts(css("#log-{number} .best")).join(""), tab.count(css("#log-{number} .earned")))
  tab.click("Close")
  shown
}

pub fn try_tiny(tab: BrowserTab, thread: [Pore]) -> Text {
  make_tiny(tab)
  tab.click("Try it")
  drag_through(tab, thread)
  try_out(tab)
}
