import test_tabs { css, wait }

import ./onlooker { figure, has_scent }
import ./player { press_keys }
import ./visitor { open_game }

with test_tabs

test "a round can be won by keyboard alone" {
  set_time_limit(120s)
  tab = open_game()
  press_keys(tab, [("up", 7), ("enter", 1), ("right", 14), ("up", 2)])
  expect figure(tab, "drops") == 3
  tab.press("enter")
  expect figure(tab, "drops") == 2 and has_scent(tab, 480, 280)
  wait(20s)
  expect tab.texts(css("h2")) == ["All 150 ants are home!"] and tab.is_focused(css("h2"))
}

test "a stroke that's canceled, or that ends where it starts, costs nothing" {
  tab = open_game()
  press_keys(tab, [("enter", 3), ("right", 3), ("escape", 1), ("down", 3), ("enter", 1)])
  expect figure(tab, "drops") == 3

  // A restart forgets the start that was just marked.
  press_keys(tab, [("r", 1), ("left", 3), ("enter", 1)])
  expect figure(tab, "drops") == 3
}

test "a take back forgets a start that was marked, and leaves the cursor where it is" {
  tab = open_game()
  tab.click("Pause")
  tab.focus(css("#ants"))
  for key in ["enter", "right", "right", "enter", "enter", "down", "down", "z"] { tab.press(key) }
  expect figure(tab, "drops") == 3

  // This stroke goes from (360, 430) to (300, 430).
  for key in ["enter", "left", "left", "left", "left", "enter"] { tab.press(key) }
  expect figure(tab, "drops") == 2 and has_scent(tab, 330, 430) and not has_scent(tab, 345, 400)
}
