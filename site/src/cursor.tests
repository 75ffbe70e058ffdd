import test_tabs { css, wait }

import ./onlooker { copied_round, figure, goals_met, has_scent }
import ./player { pause_at_start, press_keys, run_to_end }
import ./rules/geometry { point }
import ./visitor { open_game }

with test_tabs

test "a round can be won by keyboard alone" {
  set_time_limit(120s)
  tab = open_game()
  press_keys(tab, [("up", 7), ("enter", 1), ("right", 14), ("up", 2)])
  expect figure(tab, "drops") == 3
  tab.press("enter")
  expect figure(tab, "drops") == 2 and has_scent(tab, 480, 280)
  wait(20s)
  expect tab.texts(css("h2")) == ["All 150 ants are home!"] and tab.is_focused(css("h2"))
}

test "Shift moves the cursor finely, and the keys' stroke is laid where it was marked" {
  set_time_limit(120s)
  tab = open_game()
  pause_at_start(tab)
  press_keys(tab, [("up", 6), ("shift+up", 3), ("shift+left", 4), ("enter", 1)])
  press_keys(tab, [("right", 14), ("up", 2), ("enter", 1), ("p", 1)])
  run_to_end(tab)
  expect tab.texts(css("h2, #summary")) == ["All 150 ants are home!", "It took them 16 seconds."]
  expect goals_met(tab) == 3
  tab.click("Copy link")
  dabs = copied_round(tab).dabs
  expect dabs.size == 26 and (dabs[0].place, dabs[25].place) == (point(318, 301), point(518, 273))
}

test "README.md's first round wins, from a page that has been left running" {
  set_time_limit(120s)
  tab = open_game()
  wait(7s)
  while not tab.is_focused(css("#ants")) { tab.press("tab") }
  press_keys(tab, [("up", 6), ("shift+up", 3), ("shift+left", 4), ("enter", 1)])
  press_keys(tab, [("right", 14), ("up", 2), ("enter", 1)])
  run_to_end(tab)
  expect tab.texts(css("h2")) == ["All 150 ants are home!"] and goals_met(tab) == 3
}

test "a stroke that's canceled, or that ends where it starts, costs nothing" {
  tab = open_game()
  press_keys(tab, [("enter", 3), ("right", 3), ("escape", 1), ("down", 3), ("enter", 1)])
  expect figure(tab, "drops") == 3

  // A restart forgets the start that was just marked.
  press_keys(tab, [("r", 1), ("left", 3), ("enter", 1)])
  expect figure(tab, "drops") == 3
}

test "a take back forgets a start that was marked, and leaves the cursor where it is" {
  tab = open_game()
  tab.click("Pause")
  tab.focus(css("#ants"))
  for key in ["enter", "right", "right", "enter", "enter", "down", "down", "z"] { tab.press(key) }
  expect figure(tab, "drops") == 3

  // This stroke goes from (360, 430) to (300, 430).
  for key in ["enter", "left", "left", "left", "left", "enter"] { tab.press(key) }
  expect figure(tab, "drops") == 2 and has_scent(tab, 330, 430) and not has_scent(tab, 345, 400)
}
