import test_tabs { css }

import ../maker { edit_ring, has_link, kept, link_to }
import ../onlooker { copied_link, goals_met, level_stars, scores, shows_hint }
import ../player { draw_exit, play_stroke, run_to_end }
import ../rules/fixtures { ring_copy, won_ring }
import ../rules/layout { Layout }
import ../visitor { open_game, open_in }

with test_tabs

test "a copy has a hint and a link once it's won, and earns its original nothing" {
  set_time_limit(120s)
  tab = edit_ring()
  tab.click("Play")
  tab.press("h")
  expect not has_link(tab) and not shows_hint(tab) and tab.is_disabled("Hint")
  play_stroke(tab)
  expect goals_met(tab) == 3 and kept(tab) == [won_ring()]
  expect level_stars(tab).sum() == 0 and not tab.is_visible("Next level")
  tab.click("Copy level link")
  expect copied_link(tab).ends_with(link_to(won_ring()))
  tab.click("Try again")
  tab.click("Hint")
  expect shows_hint(tab)
}

test "any edit but the name takes away the link, the hint and the stars, until it's undone" {
  set_time_limit(120s)
  tab = open_in("maker", "/", levels: [won_ring()])
  tab.click("My levels")
  tab.click("Edit The Ring")
  tab.type("Name", "For Philip")
  expect has_link(tab)
  tab.type("Drops", "1")
  expect not has_link(tab) and kept(tab)[0].best.stars == 0
  tab.click("Play")
  expect tab.is_disabled("Hint") and scores(tab) == ["0", "150", "1", "45 s"]
  tab.click("Edit")
  tab.click("Undo")
  expect has_link(tab) and kept(tab) == [Made { ..won_ring(), name: "For Philip" }]

  tab.type("Drops", "1")
  tab.type("Name", "One drop")
  tab.click("Play")
  play_stroke(tab)
  expect has_link(tab) and goals_met(tab) == 2 and scores(tab)[0] == "150"

  // Undoing a name that was typed before the win doesn't undo the win.
  tab.click("Edit")
  tab.click("Undo")
  expect has_link(tab) and tab.value("Name") == "For Philip" and kept(tab)[0].best.stars == 2
}

test "editing a received level makes a copy, which has to be won again" {
  tab = open_in("friend", link_to(won_ring()))
  received = kept(tab)[0]
  tab.click("Edit a copy")
  expect not has_link(tab) and not tab.address().contains("level")
  tab.type("Drops", "5")
  expect kept(tab)
    == [received, Made { name: "The Ring", layout: Layout { ..ring_copy(), drops: 5 } }]
}

test "two tabs can edit one level, and neither undoes or wins what the other has changed" {
  set_time_limit(120s)
  (first, second) = (edit_ring(), open_game())
  first.type("Drops", "4")
  second.click("My levels")
  second.click("Edit The Ring")
  second.type("Seconds", "60")
  expect first.value("Seconds") == "60" and first.is_disabled("Undo")

  first.click("Play")
  draw_exit(first)
  second.type("Drops", "5")
  run_to_end(first)
  expect scores(first)[0] == "150"
  expect kept(first)
    == [Made { name: "The Ring", layout: Layout { ..ring_copy(), drops: 5, seconds: 60 } }]

  first.click("My levels")
  first.click("Delete The Ring")
  first.click("Delete")
  expect second.texts(css("#level")) == ["Level 1 The Ring"]
}

test "a level can still be made, won and sent when the browser has no room to save it" {
  set_time_limit(120s)
  tab = open_game()
  tab.set_storage_full(true)
  tab.click("My levels")
  tab.click("Copy this level")
  tab.type("Drops", "1")
  tab.click("Play")
  play_stroke(tab)
  expect scores(tab)[..3] == ["150", "0", "0"] and has_link(tab) and kept(tab) == []
}
