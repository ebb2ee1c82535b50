// How the page tests read the browser's save, and write it as another tab or damage would.
import json
import test_tabs { BrowserTab }
import ./player { drag_through, link_to, open_game, tiny_with, try_out }
import ./progress { Progress }
import ./puzzles/code { Code }
import ./puzzles/puzzle { MadeId }
import ./rules/design { Design, blank }
import ./rules/lattice { Strand }
import ./rules/samples { diamond, triangle }

pub const damage_notice = "Some saved progress couldn't be read."
pub const no_room_warning = "Your changes couldn't be saved on this device."

// This is damaged, since 0 and 5 aren't neighbors.
pub const leaping_save =
  `{"current":2,"records":[[1,{"strands":[],"points":314,"stars":3}],[2,{"strands":[`
    + `{"low":0,"high":1},{"low":0,"high":5},{"low":1,"high":2}],"points":205,"stars":1}]]}`

pub fn stored_text(tab: BrowserTab) -> Text? { tab.stored(:local, "progress") }

// The first damaged save that was set aside.
pub fn text_set_aside(tab: BrowserTab) -> Text? { tab.stored(:local, "progress.unread") }

// The test fails unless there's a sound save.
pub fn saved(tab: BrowserTab) -> Progress { json.decode<Progress>(stored_text(tab) else "") }

pub fn saved_design(tab: BrowserTab) -> Design {
  if stored_text(tab) is none { blank } else { saved(tab).draft.design }
}

// The network of the log that a reload would open.
pub fn saved_strands(tab: BrowserTab) -> List<Strand> {
  if stored_text(tab) is none { return [] }
  progress = saved(tab)
  progress.record(progress.last_chosen().id).strands
}

// A tab doesn't hear of a save if it's frozen in the background, or is saving at the same moment.
pub fn store_text(tab: BrowserTab, text: Str?, is_heard: Bool = true) {
  tab.store(:local, "progress", text, is_heard: is_heard)
}

pub fn store(tab: BrowserTab, progress: Progress, is_heard: Bool = true) {
  store_text(tab, json.encode(progress), is_heard: is_heard)
}

// The tab is told that the save is as it was, and misses that it's since been changed.
pub fn miss_changes_since(tab: BrowserTab, before: Text?) {
  after = stored_text(tab)
  store_text(tab, before)
  store_text(tab, after, is_heard: false)
}

pub fn open_with(save: Str) -> BrowserTab {
  tab = open_game()
  store_text(tab, save)
  tab.reload()
  tab
}

// The last of these made logs is the one that's open.
pub fn save_of(codes: [Code]) -> Text {
  var progress = Progress {}
  for code in codes { progress.choose(:made(MadeId(code))) }
  json.encode(progress)
}

// Tiny is open with 124 points, and the tab has missed that it's now called Acorn.
pub fn open_renamed_unheard() -> BrowserTab {
  tab = open_game(address: link_to(tiny_with(diamond)))
  drag_through(tab, triangle)
  expect try_out(tab) == "124"
  var theirs = saved(tab)
  expect theirs.rename(MadeId(tiny_with(diamond)), "Acorn") is none
  store(tab, theirs, is_heard: false)
  tab
}
