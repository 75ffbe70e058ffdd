import test_tabs { css, wait }

import ./maker { kept, link_to }
import ./onlooker {
  copied_link, figure, level_stars, scenery_color, scores, shows_hint, wait_for_download,
}
import ./player { draw_exit, play_stroke, run_to_end }
import ./rules/fixtures { exit, played, ring_copy, slip, won_ring }
import ./rules/geometry { point }
import ./rules/layout { Layout }
import ./rules/made { Made }
import ./rules/progress { Best }
import ./visitor { open_in }

with test_tabs

test "a friend can play a level, see its hint and solution, and send a replay on" {
  set_time_limit(180s)
  link = link_to(won_ring())
  friend = open_in("friend", link)
  expect scores(friend) == ["0", "150", "3", "45 s"] and not shows_hint(friend)
  friend.click("Hint")
  expect shows_hint(friend)
  friend.click("Watch solution")
  run_to_end(friend)
  expect friend.texts(css("h2")) == ["All 150 ants are home!"]

  friend.visit(link)
  expect kept(friend).map(level => level.best) == [Best { stars: 0, home: 0 }]
  play_stroke(friend, stroke: slip)
  friend.click("Copy link")
  third = open_in("third", copied_link(friend))
  run_to_end(third)
  expect scores(third) == ["0", "150", "2", "0 s"] and scores(friend) == scores(third)

  third.click("Try it yourself")
  expect third.texts(css("#level")) == ["The Ring"] and not third.address().contains("level")
  third.click("Hint")
  expect shows_hint(third) and kept(third) == kept(friend)
  play_stroke(third)
  expect kept(third)[0].best.stars == 3 and level_stars(third).sum() == 0
}

test "a link that's damaged or can't be won is refused, and the game goes on" {
  set_time_limit(120s)
  real = won_ring()
  link = link_to(real)
  unwinnable = link_to(Made { ..real, layout: Layout { ..real.layout, nest: point(860, 420) } })
  cut = [3, 6, 7, 8, 200, link.size - 1].map(size => "{link.first_bytes(size)}")
  for bad in cut.list() + [unwinnable, "{link.first_bytes(link.size - 1)}%"] {
    tab = open_in("friend", bad)
    expect tab.is_visible(
      "That level link is damaged, can't be won, or is from another version of the game."
    )
    draw_exit(tab)
    expect figure(tab, "drops") == 2 and kept(tab) == []
    tab.close()
  }
}

test "a hint can have a stroke of just one dab" {
  var made = Made { name: "Dot", layout: ring_copy() }
  made.record(played(made.level(), [[point(3, 400), point(-20, 400)], exit]))
  tab = open_in("friend", link_to(made))
  tab.click("Hint")
  expect made.hint()[0].size == 1 and shows_hint(tab, x: 3, y: 400) and shows_hint(tab)
}

test "a level that has the name of one of the eight still has its own scenery" {
  var made = Made { name: "The Ring", layout: Layout { ..ring_copy(), puddles: [] } }
  made.record(played(made.level(), [exit]))
  tab = open_in("friend", link_to(made))
  soil = scenery_color(tab, 150, 635)
  tab.click("Level 1, The Ring")
  wait(200ms)
  water = scenery_color(tab, 150, 635)
  expect soil.b < soil.r and water.b > water.r + 30 and not tab.address().contains("level")
}

test "a level that isn't won still has a picture to save, whatever its name" {
  set_time_limit(120s)
  name = "../<b>🐜</b>"
  tab = open_in("maker", "/", levels: [
    Made { name, layout: Layout { ..ring_copy(), nest: point(860, 420) } },
  ])
  tab.click("My levels")
  tab.click("Play {name}")
  play_stroke(tab)
  tab.click("Save picture")
  expect wait_for_download(tab).body.be32(16) == 1920 and tab.texts(css("#level")) == [name]
}
