// How the network in play follows the saves that another tab makes.
import test_tabs { BrowserTab, css }
import ./player {
  choose_log, drag_through, figures, hold_through, lower_half, open_game, release_and_skip,
  upper_half,
}
import ./puzzles/puzzle { LogNumber }
import ./rules/lattice { Pore, strands_along }
import ./stored { saved, saved_strands, store, store_text }

with test_tabs

type Gesture = drag | taps | shears
type Move = grow | prune | undo | redo | clear | release

// Saves a thread as another tab would, in place of all that was in that log.
fn save_elsewhere(tab: BrowserTab, number: LogNumber, pores: [Pore], is_heard: Bool = true) {
  var theirs = saved(tab)
  theirs.keep_strands(:numbered(number), strands_along(pores))
  store(tab, theirs, is_heard: is_heard)
}

test "shears that are held while another tab saves don't wipe out its thread" {
  tab = open_game()
  drag_through(tab, upper_half)
  tab.press("p")
  hold_through(tab, [130, 131])
  store_text(tab, `{"records":[[1,{"strands":[{"low":64,"high":65}]}]]}`)
  tab.pointer_up()
  expect figures(tab) == ["28 of 30", "0 of 3"]
}

test "any gesture changes only its own strands, in the network that's there when it ends" {
  gesture = each(Gesture.all)
  tab = open_game()
  drag_through(tab, [0, 2])
  if gesture == :taps { drag_through(tab, [4]) }
  if gesture == :shears { tab.press("p") }
  hold_through(tab, match gesture {
    :drag => [4, 6]
    :taps => [6]
    :shears => [1, 2]
  })

  save_elsewhere(tab, 1, [1, 2, 3, 4])
  tab.pointer_up()
  expect saved_strands(tab)
    == strands_along(if gesture == :shears { [2, 3, 4] } else { [1, 2, 3, 4, 5, 6] })
}

test "a thread stays, and can be undone, though this tab missed a save in another log" {
  tab = open_game()
  drag_through(tab, upper_half)
  save_elsewhere(tab, 2, [0, 1], is_heard: false)
  drag_through(tab, lower_half)
  expect figures(tab) == ["14 of 30", "3 of 3"]
  tab.click("Undo")
  expect figures(tab) == ["22 of 30", "2 of 3"]
}

test "after a save that this tab missed, each move goes on from what was saved" {
  set_time_limit(120s)
  (move, number) = (each(Move.all), each(1, 2))
  tab = open_game()
  drag_through(tab, [0, 1])
  drag_through(tab, [1, 2])
  drag_through(tab, [2, 3])
  tab.click("Undo")
  save_elsewhere(tab, number, [1, 2, 3, 4], is_heard: false)
  match move {
    :grow => drag_through(tab, if number == 1 { [4, 5] } else { [2, 4] })
    :prune => {
      tab.click("Prune")
      drag_through(tab, [0, 2])
    }
    :undo => tab.click("Undo")
    :redo => tab.click("Redo")
    :clear => tab.click("Clear the log")
    :release => {
      release_and_skip(tab)
      tab.click("Keep growing")
    }
  }

  // Another tab's work in this log can't be undone from here.
  left: List<Pore> = match (move, number) {
    (:grow, 1) => [1, 2, 3, 4, 5]
    (:prune, 1) => [2, 3, 4]
    (:undo | :redo | :release, 1) => [1, 2, 3, 4]
    (:grow, _) => [0, 1, 2, 3, 4]
    (:undo, _) => [0, 1]
    (:redo, _) => [0, 1, 2, 3]
    (:release, _) => [0, 1, 2]
    (:prune | :clear, _) => []
  }

  strands = strands_along(left)
  expect saved_strands(tab) == strands and figures(tab)[0] == "{30 - 2 * strands.size} of 30"
}

test "what another tab saves is grown by the rules, and can't be undone from here" {
  tab = open_game()
  drag_through(tab, upper_half)
  strand = `{"low":64,"high":65}`
  store_text(tab, `{"records":[[1,{"strands":[` + "{strand},{strand}" + `]}]]}`)
  expect figures(tab) == ["28 of 30", "0 of 3"] and tab.is_disabled("Undo")
}

test "a verdict stands while a second tab hunts, and goes when that tab changes the network" {
  set_time_limit(120s)
  tab = open_game()
  drag_through(tab, upper_half)
  release_and_skip(tab)
  other = open_game()
  expect figures(other) == ["22 of 30", "2 of 3"]
  choose_log(other, 2)
  drag_through(other, [0, 2])
  release_and_skip(other)
  expect tab.texts(css("h2, #points")) == ["1. First Light", "0"]
  choose_log(other, 1)
  drag_through(other, lower_half)
  expect tab.count(css("#points")) == 0 and figures(tab) == ["14 of 30", "3 of 3"]
}
