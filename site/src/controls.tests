import test_tabs { role, wait }

import ./player { drag, draw_exit, figure, has_scent, open_game, scores }

with test_tabs

test "a pause stops the ants, the clock and the fading, but not the drawing" {
  tab = open_game()
  tab.click("Pause")
  draw_exit(tab)
  wait(12s)
  expect scores(tab) == ["0", "150", "2", "45 s"] and has_scent(tab, 480, 286)
  expect tab.texts(role(:status)) == ["Paused. You can still draw."]
  tab.press("p")
  wait(6s)
  expect figure(tab, "time") == 39 and figure(tab, "home") > 0
}

test "Fast runs four times as quickly, and a restart goes back to the usual pace" {
  tab = open_game()
  drag(tab, [(600, 420), (700, 420)])
  tab.press("f")
  wait(3s)
  expect figure(tab, "time") == 33 and tab.attribute("Fast", "aria-pressed") == "true"
  tab.press("p")
  tab.press("r")
  drag(tab, [(600, 420), (700, 420)])
  wait(3s)
  expect figure(tab, "time") == 42
}

test "a hidden tab loses no time" {
  tab = open_game()
  draw_exit(tab)
  tab.hide()
  wait(60s)
  tab.show()
  wait(400ms)
  expect figure(tab, "time") == 45
}
