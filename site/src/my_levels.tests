import test_tabs { css }

import ./maker { kept, link_to }
import ./onlooker { listed_names, listed_standings, listed_stars, scores }
import ./player { play_stroke }
import ./rules/fixtures { ring_copy, won_ring }
import ./rules/geometry { point }
import ./rules/layout { Layout }
import ./visitor { Format, open_game, open_in }

with test_tabs

test "the list is empty at first" {
  tab = open_game()
  tab.click("My levels")
  expect listed_names(tab) == []
    and tab.is_visible("The levels that you make or are sent will be kept here.")
}

test "each level is listed with its best result, and can be played, or deleted after confirming" {
  short = Made { name: "Short", layout: Layout { ..ring_copy(), seconds: 20 } }
  broken = Made { name: "Broken", layout: Layout { ..ring_copy(), nest: point(430, 400) } }
  tab = open_in("maker", "/", levels: [won_ring(), short, broken], format: each(Format.all))
  tab.click("My levels")
  expect listed_names(tab) == ["The Ring", "Short", "Broken"]
  expect listed_standings(tab) == ["Won · best 150 home", "Not won yet", "Can't be played yet"]
  expect listed_stars(tab) == [3, 0, 0] and tab.is_disabled("Play Broken")
  tab.click("Play Short")
  expect tab.texts(css("#level")) == ["Short"] and scores(tab) == ["0", "150", "3", "20 s"]

  tab.click("My levels")
  tab.click("Delete Short")
  tab.click("Cancel")
  expect kept(tab).size == 3
  tab.click("Delete Short")
  tab.click("Delete")
  tab.click("Close")
  expect kept(tab) == [won_ring(), broken] and tab.texts(css("#level")) == ["Level 1 The Ring"]
}

test "with 20 levels kept, a link plays but isn't kept, until one is deleted" {
  set_time_limit(120s)
  others = List.filled_by(20, i => Made { name: "Other {i}", layout: ring_copy() })
  tab = open_in("maker", link_to(won_ring()), levels: others, format: each(Format.all))
  expect tab.has_text(css(".made-bar"), "My levels is full, so this level isn't kept.")
  play_stroke(tab)
  expect tab.texts(css("h2")) == ["All 150 ants are home!"] and tab.is_visible("Copy link")

  tab.click("Edit a copy")
  expect tab.is_visible("There's no room for another level. Delete one from My levels first.")
  tab.click("My levels")
  tab.click("New level")
  tab.click("Copy this level")
  expect tab.is_visible("My levels is full. Delete one to make room for another.")
    and kept(tab) == others
  tab.click("Delete Other 0")
  tab.click("Delete")
  tab.reload()
  expect kept(tab)[..19] == others[1..] and kept(tab)[19].name == "The Ring"
  expect not tab.has_text(css(".made-bar"), "My levels is full")
}
