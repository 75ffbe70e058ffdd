import test_tabs { BrowserTab, css, wait }

import ./onlooker { figure, has_scent }
import ./visitor { open_game }

with test_tabs

fn press_times(tab: BrowserTab, key: Str, times: Int) {
  for _ in 0..times { tab.press(key) }
}

test "a round can be won by keyboard alone" {
  set_time_limit(120s)
  tab = open_game()
  tab.focus(css("#ants"))
  press_times(tab, "up", 7)
  tab.press("enter")
  press_times(tab, "right", 14)
  press_times(tab, "up", 2)
  expect figure(tab, "drops") == 3
  tab.press("enter")
  expect figure(tab, "drops") == 2 and has_scent(tab, 480, 280)
  wait(20s)
  expect tab.texts(css("h2")) == ["All 150 ants are home!"] and tab.is_focused(css("h2"))
}

test "a stroke that's canceled, or that ends where it starts, costs nothing" {
  tab = open_game()
  tab.focus(css("#ants"))
  press_times(tab, "enter", 3)
  press_times(tab, "right", 3)
  tab.press("escape")
  press_times(tab, "down", 3)
  tab.press("enter")
  expect figure(tab, "drops") == 3

  // A restart forgets the start that was just marked.
  tab.press("r")
  press_times(tab, "left", 3)
  tab.press("enter")
  expect figure(tab, "drops") == 3
}

test "a take back forgets a start that was marked, and leaves the cursor where it is" {
  tab = open_game()
  tab.click("Pause")
  tab.focus(css("#ants"))
  for key in ["enter", "right", "right", "enter", "enter", "down", "down", "z"] { tab.press(key) }
  expect figure(tab, "drops") == 3

  // This stroke goes from (360, 430) to (300, 430).
  for key in ["enter", "left", "left", "left", "left", "enter"] { tab.press(key) }
  expect figure(tab, "drops") == 2 and has_scent(tab, 330, 430) and not has_scent(tab, 345, 400)
}
