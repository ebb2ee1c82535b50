// What the page does with a save that's damaged.
import test_tabs { BrowserTab, css }
import ./player { drag_through, figures, open_game }

with test_tabs

const notice = "Some saved progress couldn't be read."

// 0 and 5 aren't neighbors.
const leaping_save =
  `{"current":2,"records":[[1,{"strands":[],"points":314,"stars":3}],[2,{"strands":[`
    + `{"low":0,"high":1},{"low":0,"high":5},{"low":1,"high":2}],"points":205,"stars":1}]]}`

fn open_with(save: Str) -> BrowserTab {
  tab = open_game()
  tab.store(:local, "progress", save)
  tab.reload()
  tab
}

// The points and stars that the forest shows for a log.
fn earned(tab: BrowserTab, number: Int) -> (Text, Int) {
  tab.click("Choose a log")
  shown = (tab.texts(css("#log-{number} .best")).join(""), tab.count(css("#log-{number} .earned")))
  tab.click("Close")
  shown
}

test "a strand that leaps between pores costs only that strand" {
  tab = open_with(leaping_save)
  expect tab.texts(css("h2, #growth")) == ["2. Two Larders", "36 of 40"]
  expect (earned(tab, 1), earned(tab, 2)) == (("314", 3), ("205", 1))
  expect tab.is_visible(notice)
  drag_through(tab, [2, 3])
  expect not tab.is_visible(notice)
  tab.reload()
  expect not tab.is_visible(notice) and figures(tab)[0] == "34 of 40"
  expect (earned(tab, 1), earned(tab, 2)) == (("314", 3), ("205", 1))
  expect tab.stored(:local, "progress.unread") == leaping_save
}

test "points that are a word cost no other log its points or stars" {
  tab = open_with(leaping_save.replace("205", each(`"lots"`, "lots")))
  expect earned(tab, 1) == ("314", 3) and tab.is_visible(notice)
}

test "a save that's cut off starts afresh, and says so" {
  tab = open_with(leaping_save[..leaping_save.size / 2])
  expect tab.texts(css("h2, #growth")) == ["1. First Light", "30 of 30"]
  expect earned(tab, 1) == ("", 0) and tab.is_visible(notice)
}
