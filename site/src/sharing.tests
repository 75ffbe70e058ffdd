import test_tabs { BrowserTab, css, role, wait }

import ./onlooker { copied_link, copied_round, figure, level_stars, picture_color, scores }
import ./player { drag, draw_exit, point_to }
import ./rules/recording { from_code }
import ./visitor { open_game }

with test_tabs

// The figures, and a row of the picture's pixels across the highway.
fn ending(tab: BrowserTab) -> Text {
  wait(200ms)
  pixels = List.filled_by(12, i => picture_color(tab, 550, 250 + 4 * i).r)
  expect pixels.any(red => red > 100)
  "{scores(tab).join(" ")} {pixels.map(red => "{red}").join(" ")}"
}

test "a replay and a link end just as the round did, whatever the frame rate, and earn no stars" {
  set_time_limit(180s)
  tab = open_game()
  wait(3s)
  point_to(tab, 318, 301)
  tab.pointer_down()
  for x in [380, 450, 520] {
    point_to(tab, x, 285)
    wait(400ms)
  }

  tab.pointer_up()
  wait(22s)
  played = ending(tab)

  tab.click("Watch replay")
  expect tab.texts(role(:status))[0].starts_with("This is a replay")
  drag(tab, [(600, 420), (700, 420)])
  tab.click("Fast")
  wait(7s)
  expect ending(tab) == played

  tab.click("Copy link")
  link = copied_link(tab)
  friend = test_tabs.open_blank_tab(browser: "friend")
  friend.set_frame_rate(7)
  friend.visit("/?{link.cut('?').1 else ""}")
  wait(24s)
  expect ending(friend) == played
  expect level_stars(friend).sum() == 0

  friend.click("Try it yourself")
  expect not friend.address().contains("replay")
  draw_exit(friend)
  expect figure(friend, "drops") == 2
}

test "a later level's replay is of that level, and has a stroke from before the first tick" {
  set_time_limit(120s)
  tab = open_game()
  tab.click("Level 4, The Handrail")
  tab.click("Pause")
  drag(tab, [(118, 263), (190, 345), (250, 412)])
  tab.click("Pause")
  tab.click("Fast")
  wait(11s)
  played = scores(tab)
  expect figure(tab, "home") > 0 and figure(tab, "drops") == 1

  tab.click("Copy link")
  shared = copied_round(tab)
  expect shared.level == 3 and shared.dabs[0].tick == 0

  tab.click("Watch replay")
  tab.click("Fast")
  wait(11s)
  expect tab.texts(css("#level")) == ["Level 4 The Handrail"] and scores(tab) == played
}

const old_links: Str = embed "rules/old_links.txt"

// The count in the file comes from native code, and the page runs as JavaScript.
test "an old link whose first stroke comes after 23 seconds plays out on the page as it did" {
  set_time_limit(120s)
  links = old_links.lines().map(line => line.words().list())
  [home, _, code] = links.last_where(words => from_code(words[2])?.level == 7)
    else panic("The Great March has no sample link")
  tab = open_game("/?replay={code}")
  tab.click("Fast")
  wait(15s)
  expect tab.texts(css("h2")) == ["{home} of 300 ants got home."]
}

test "a damaged link says so, and the game can still be played" {
  tab = open_game("/?replay=AQIDBA")
  expect tab.is_visible("That replay link is damaged, or from another version of the game.")
  draw_exit(tab)
  expect figure(tab, "drops") == 2
}
