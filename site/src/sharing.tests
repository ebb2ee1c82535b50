// Copying and opening links.
import test_tabs { css, role }
import ./player {
  choose_log, drag_through, link_to, made_logs, open_game, release_and_skip, standing, tiny_with,
  try_out,
}
import ./puzzles/code { Packed, pack }
import ./rules/design { Design }
import ./rules/lattice { joining, strands_along }
import ./rules/samples { diamond, tiny, triangle }
import ./stored { open_renamed_unheard, saved_strands, stored_text }

with test_tabs

const unreadable = "The link couldn't be read."

test "a link opens its log, with its progress the second time, and doesn't outlast a reload" {
  set_time_limit(120s)
  tab = open_game(address: link_to(tiny_with(diamond)))
  expect standing(tab) == ["Tiny", "30 of 30", "122"] and tab.address() == "/"
  expect tab.texts(css("#best-score")) == ["none yet"]
  drag_through(tab, diamond)
  drag_through(tab, [0, 1])
  release_and_skip(tab)
  expect tab.texts(css("#points")) == ["120"] and tab.is_visible(role(:img, "2 of 3 stars"))
  tab.click("Keep growing")
  tab.click("Clear the log")
  drag_through(tab, triangle)
  release_and_skip(tab)
  expect tab.texts(css("#points, #comparison")) == ["124", "You've beaten the elder fungus by 2!"]
  expect tab.is_visible(role(:img, "3 of 3 stars"))
  tab.click("Keep growing")
  tab.click("Clear the log")

  // This is like pasting the link into the address bar, which doesn't load the page again.
  tab.visit(link_to(tiny_with(diamond)))
  expect made_logs(tab) == ["Tiny, Par 122, 124, 3 stars"]
  tab.click("Back to my best")
  expect saved_strands(tab) == strands_along(triangle)
  choose_log(tab, 1)
  tab.reload()
  expect standing(tab)[0] == "1. First Light"
}

test "the link that's copied is shown too, from the log or its card, and holds no progress" {
  set_time_limit(120s)
  tab = open_game(address: link_to(tiny_with(diamond)))
  drag_through(tab, triangle)
  expect try_out(tab) == "124"
  if each(false, true) {
    choose_log(tab, 1)
    tab.click("Choose a log")
    tab.click("Copy link to Tiny")
  } else {
    tab.click("Copy link")
  }

  link = tab.value("Link")
  expect tab.copied() == link and tab.has_text(css(".sending"), "The link is copied.")
  expect link.starts_with("http") and link.ends_with(link_to(tiny_with(diamond)))
  tab.click("Done")
  expect not tab.is_visible("Link")
}

test "a link that's damaged or forged adds nothing, and the page opens as usual and says so" {
  set_time_limit(120s)
  (sound, elder) = (tiny_with(diamond).code, strands_along(diamond))
  var knotted = tiny()
  _ = knotted.apply(:stroke(:knot, [0]))
  damaged = [sound[..sound.size - 1], sound[..sound.size / 2]].map(text => Text(text))
    + ["B", "%", "#"].map(sign => sound[..100] + sign + sound[101..])
  forged = [
    tiny_with([64, 65]),
    Code(knotted, elder + [joining(0, 1)]),
    Code(Design { ..tiny(), growth: 9 }, elder + [joining(133, 134)]),
    Code.sealing(Packed { ..pack(tiny(), elder), growth: 100 }),
    Code.sealing(Packed { ..pack(tiny(), elder), slugs: 3 }),
  ]

  tab = open_game()
  choose_log(tab, 2)
  save = stored_text(tab)
  for i, text in damaged + forged.map(code => code.code) {
    // A new query makes the page load afresh.
    tab.visit("/?{i}#{text}")
    expect standing(tab)[0] == "2. Two Larders" and tab.is_visible(unreadable)
    expect stored_text(tab) == save
  }
}

test "a bad link is told even in the middle of a game, until a move, a choice or a reload" {
  set_time_limit(120s)
  tab = open_game()
  drag_through(tab, [0, 1])
  release_and_skip(tab)
  tab.click("Choose a log")
  for then in ["move", "choose", "reload"] {
    tab.visit("/#nonsense")
    expect tab.is_visible(unreadable)
    match then {
      "move" => drag_through(tab, [1, 2])
      "choose" => choose_log(tab, 1)
      else => tab.reload()
    }

    expect not tab.is_visible(unreadable)
  }
}

test "a link has the log's latest name, though this tab missed the renaming" {
  set_time_limit(120s)
  tab = open_renamed_unheard()
  tab.click("Copy link")
  expect tab.value("Link")
    .ends_with(link_to(Code(Design { ..tiny(), name: "Acorn" }, strands_along(diamond))))
  expect tab.is_visible("Send “Acorn” to a friend")
}

test "a link from before a renaming opens the log that was sent, and leaves the renamed one alone" {
  set_time_limit(120s)
  tab = open_renamed_unheard()
  for left in ["30 of 30", "28 of 30"] {
    tab.visit(link_to(tiny_with(diamond)))
    expect standing(tab) == ["Tiny", left, "122"]
    drag_through(tab, [0, 1])
    tab.reload()
    expect standing(tab) == ["Tiny", "28 of 30", "122"]
    expect made_logs(tab) == ["Acorn, Par 122, 124, 3 stars", "Tiny, Par 122, 0 stars"]
  }
}

test "the address keeps its query once a link has left it, and so does a link that's copied" {
  set_time_limit(120s)
  code = tiny_with(diamond).code
  tab = open_game(address: "/?from=a#{code}")
  expect standing(tab)[0] == "Tiny" and tab.address() == "/?from=a"
  tab.click("Copy link")
  expect tab.value("Link").starts_with("http") and tab.value("Link").ends_with("/?from=a#{code}")
}
