// Each log's best network, and the button that goes back to it.
import json
import test_tabs { BrowserTab, css }
import ./player {
  choose_log, drag_through, figures, fork, log, open_game, release_and_skip, ring, try_out,
}
import ./progress { Progress, Record }
import ./puzzles/puzzle { LogNumber }
import ./rules/lattice { Pore, Strand, strands_along }
import ./stored { open_with, saved_strands, store, store_text, stored_text }

with test_tabs

const back = "Back to my best"

fn strands_of(threads: [List<Pore>]) -> List<Strand> {
  threads.flat_map(pores => strands_along(pores))
}

fn grow(tab: BrowserTab, threads: [List<Pore>]) {
  for pores in threads { drag_through(tab, pores) }
}

fn prune(tab: BrowserTab, from: Pore, to: Pore) {
  tab.click("Prune")
  drag_through(tab, [from, to])
  tab.click("Grow")
}

fn offer(tab: BrowserTab) -> Text { tab.texts(css("#best-score"))[0] }

test "the best network comes back after a reload, as one Undo that's saved" {
  set_time_limit(120s)
  tab = open_game()
  grow(tab, ring)
  expect try_out(tab) == "314"
  tab.click("Clear the log")
  grow(tab, fork)
  expect try_out(tab) == "121"
  tab.reload()
  expect figures(tab)[0] == "21 of 30" and offer(tab) == "314 points"
  tab.click(back)
  expect figures(tab) == ["14 of 30", "3 of 3"] and tab.is_disabled(back)
  tab.click("Undo")
  expect saved_strands(tab) == strands_of(fork) and tab.is_disabled("Undo")
  tab.click("Redo")
  tab.reload()
  expect saved_strands(tab) == strands_of(ring) and try_out(tab) == "314"
  choose_log(tab, 2)
  expect tab.is_disabled(back) and offer(tab) == "none yet"
}

test "a dark log, the elder's way and a network that wasn't tried are never the best" {
  tab = open_game()
  grow(tab, fork[..1])
  release_and_skip(tab)
  expect tab.texts(css("#points")) == ["0"]
  tab.click("Elder's way")
  tab.click("Keep growing")
  expect tab.is_disabled(back)
  grow(tab, fork[1..])
  expect tab.is_disabled(back) and offer(tab) == "none yet"
}

test "a tie keeps the earlier network, and a better try replaces it" {
  set_time_limit(120s)
  tab = open_game()
  grow(tab, fork + [[0, 1]])
  expect try_out(tab) == "119"
  prune(tab, 0, 1)
  grow(tab, [[1, 2]])
  expect try_out(tab) == "119"
  tab.click(back)
  expect saved_strands(tab) == strands_of(fork + [[0, 1]])
  prune(tab, 0, 1)
  expect try_out(tab) == "121"
  tab.click("Clear the log")
  tab.click(back)
  expect saved_strands(tab) == strands_of(fork) and offer(tab) == "121 points"
}

test "the best strands in another order are still the best network, but one more isn't" {
  set_time_limit(120s)
  tab = open_game()
  grow(tab, ring)
  expect try_out(tab) == "314"
  tab.click("Clear the log")
  grow(tab, ring.reversed().map(pores => pores.reversed()))
  expect tab.is_disabled(back)
  grow(tab, [[0, 1]])
  expect not tab.is_disabled(back)
}

test "an older save has no best network until a try matches its points" {
  set_time_limit(120s)
  older = json.fill(
    `{"current":1,"records":[[1,{"strands":?,"points":314,"stars":3}]]}`,
    strands_of(fork),
  )
  tab = open_with(older)
  expect figures(tab)[0] == "21 of 30" and tab.is_disabled(back)
  expect try_out(tab) == "121"
  tab.click("Clear the log")
  expect tab.is_disabled(back)
  grow(tab, ring)
  expect try_out(tab) == "314"
  tab.click("Clear the log")
  tab.click(back)
  expect saved_strands(tab) == strands_of(ring)
}

test "a worse try in a second tab leaves the best in both, whether or not it had heard of it" {
  set_time_limit(120s)
  (first, second) = (open_game(), open_game())
  grow(first, ring)
  expect try_out(first) == "314"
  if each(false, true) {
    // The second tab hears that the save is gone, and misses that it's back.
    save = stored_text(first)
    store_text(second, none)
    expect offer(second) == "none yet"
    store_text(second, save, is_heard: false)
    expect offer(second) == "none yet"
    grow(second, fork[..1] + [[0, 1]])
  }

  second.click("Clear the log")
  grow(second, fork)
  expect try_out(second) == "121"
  for tab in [first, second] {
    tab.click(back)
    expect figures(tab) == ["14 of 30", "3 of 3"] and saved_strands(tab) == strands_of(ring)
    tab.click("Undo")
  }
}

test "a try or the button goes by a better try that this tab missed" {
  set_time_limit(120s)
  tab = open_game()
  grow(tab, fork)
  expect try_out(tab) == "121"
  grow(tab, [[0, 1]])
  theirs = Record { strands: saved_strands(tab), points: 314, stars: 3, best: strands_of(ring) }
  store(tab, Progress { records: Map.of([theirs], it => (LogNumber(1), it)) }, is_heard: false)
  if each(false, true) { expect try_out(tab) == "119" }
  tab.click(back)
  expect saved_strands(tab) == strands_of(ring) and offer(tab) == "314 points"
}

test "the button and its key work from the keyboard, only while growing, and the help explains it" {
  tab = open_game()
  grow(tab, fork)
  expect try_out(tab) == "121"
  grow(tab, [[0, 1]])
  release_and_skip(tab)
  tab.press("b")
  expect tab.texts(css("#points")) == ["119"]
  tab.click("Keep growing")
  tab.press("tab")
  expect tab.is_focused(back)
  tab.press(each("enter", "b"))
  expect saved_strands(tab) == strands_of(fork) and tab.is_focused(log)
  tab.press("?")
  expect tab.texts(css(".help p")).any(text => text.contains(back))
}
