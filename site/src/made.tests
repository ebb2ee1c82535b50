// How a finished log plays and saves.
import test_tabs
import ./player {
  choose_log, choose_made_log, drag_through, link_to, made_logs, message, release_and_skip,
  standing, tiny_with, try_out,
}
import ./rules/samples { diamond, tiny, triangle }
import ./stored { open_with, save_of }

with test_tabs

test "each made log keeps its own network, best, points and stars, through a reload too" {
  set_time_limit(120s)
  tab = open_with(save_of([tiny_with(triangle), tiny_with(diamond)]))
  expect standing(tab) == ["Tiny", "30 of 30", "122"]
  drag_through(tab, triangle)
  expect try_out(tab) == "124"
  drag_through(tab, [0, 1])
  tab.reload()
  expect standing(tab) == ["Tiny", "22 of 30", "122"]
  tab.click("Back to my best")
  expect made_logs(tab) == ["Tiny, Par 124, 0 stars", "Tiny, Par 122, 124, 3 stars"]
  choose_made_log(tab, 1)
  expect standing(tab) == ["Tiny", "30 of 30", "124"] and tab.is_disabled("Back to my best")
  choose_log(tab, 1)
  tab.reload()
  expect standing(tab) == ["1. First Light", "30 of 30", "314"]
}

test "the next log is the next made one, or the forest floor after the last" {
  set_time_limit(120s)
  tab = open_with(save_of([tiny_with(diamond), tiny_with([64, 65]), tiny_with(triangle)]))
  choose_made_log(tab, 1)
  for next in ["Tiny, 30 of 30, 124", "Tiny, The forest floor"] {
    drag_through(tab, [0, 1])
    release_and_skip(tab)
    tab.click("Next log")
    expect standing(tab).join(", ") == next
  }
}

test "a save from before logs could be renamed still opens, even if it's damaged" {
  set_time_limit(120s)
  code = `{"code":"h5OQJoXfMAVBaGjNxcDkRFRpbnkYHliHAAAAAAAAAAAAAAAAAAAAAAAAAAAAAAAAAAAAAAAAAAAAAAAAAAAAAAAAAAAAAAAAAAAAAAAAAAAAAAAAAAAAAAQFAAAAAAAAAAAAAAAAAAAAAAAAAAAAAAAAAAAAAAAAAAAAAAAAAAAAAAAAAAAAAAAAAAAAAAAAAAAAAAAAAAAAAAAAAAAASDEyMUAyQUBBAQ"}`
  strands = `[{"low":49,"high":64},{"low":49,"high":65},{"low":64,"high":65}]`
  record = `{"strands":` + strands + `,"points":124,"stars":3,"best":` + strands + `}`
  (chosen, made) = (`"current_made":` + code, `"made":[[` + code + "," + record + "]]")
  tab = open_with("\{\"current\":1,{chosen},{made},\"records\":[{each("", "[1,lots]")}]\}")
  expect standing(tab) == ["Tiny", "24 of 30", "122"]
  expect made_logs(tab) == ["Tiny, Par 122, 124, 3 stars"]
}

test "a save with a renamed log and a note of removals opens whole, and the old link is another log" {
  set_time_limit(120s)
  code = tiny_with(diamond)
  save = `{"current":1,"current_made":{"code":"CODE","repeat":1},"highest_removed":0,"made":[[`
    + `{"code":"CODE","repeat":1},{"name":"Acorn","strands":[{"low":0,"high":1}],"points":124,`
    + `"stars":3,"best":[{"low":49,"high":64},{"low":49,"high":65},{"low":64,"high":65}]}]]}`
  tab = open_with(save.replace("CODE", code.code))
  expect standing(tab) == ["Acorn", "28 of 30", "122"]
  expect message(tab) == tiny().level().advice
  tab.click("Back to my best")
  expect try_out(tab) == "124"
  tab.visit(link_to(code))
  expect made_logs(tab) == ["Acorn, Par 122, 124, 3 stars", "Tiny, Par 122, 0 stars"]
  expect tab.stored_keys(:local) == ["progress"]
}
