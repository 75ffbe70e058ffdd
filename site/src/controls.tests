import test_tabs { css, role, wait }

import ./maker { edit_ring, kept }
import ./onlooker { figure, goals_met, has_scent, scores }
import ./player { drag, draw_exit, draw_slip, pause_at_start, run_to_end }
import ./visitor { open_game }

with test_tabs

test "a pause stops the ants, the clock and the fading, but not the drawing" {
  tab = open_game()
  tab.click("Pause")
  draw_exit(tab)
  wait(12s)
  expect scores(tab) == ["0", "150", "2", "45 s"] and has_scent(tab, 480, 286)
  expect tab.texts(role(:status)) == ["Paused. You can still draw."]
  tab.press("p")
  wait(6s)
  expect figure(tab, "time") == 39 and figure(tab, "home") > 0
}

test "Fast runs four times as quickly, and a restart goes back to the usual pace" {
  tab = open_game()
  drag(tab, [(600, 420), (700, 420)])
  tab.press("f")
  wait(3s)
  expect figure(tab, "time") == 33 and tab.attribute("Fast", "aria-pressed") == "true"
  tab.press("p")
  tab.press("r")
  drag(tab, [(600, 420), (700, 420)])
  wait(3s)
  expect figure(tab, "time") == 42
}

test "a hidden tab loses no time" {
  tab = open_game()
  draw_exit(tab)
  tab.hide()
  wait(60s)
  tab.show()
  wait(400ms)
  expect figure(tab, "time") == 45
}

test "Take back removes one stroke at each press, and leaves Pause and Fast as they were" {
  (is_paused, is_fast) = (each(false, true), each(false, true))
  tab = open_game()
  for y in [420, 480] { drag(tab, [(600, y), (700, y)]) }
  wait(1s)
  if is_paused { tab.press("p") }
  if is_fast { tab.press("f") }
  tab.click("Take back")
  expect scores(tab) == ["0", "150", "2", "44 s"]
  expect has_scent(tab, 650, 420) and not has_scent(tab, 650, 480)
  tab.click("Take back")
  expect not has_scent(tab, 650, 420) and tab.is_disabled("Take back")
  tab.press("z")
  wait(2s)
  expect scores(tab) == ["0", "150", "3", "45 s"]
  expect tab.attribute("Pause", "aria-pressed") == "{is_paused}"
  expect tab.attribute("Fast", "aria-pressed") == "{is_fast}"
}

test "Take back is greyed out with no stroke, and Z works though fewer ants will be home" {
  set_time_limit(120s)
  tab = open_game()
  draw_slip(tab)
  tab.click("Restart")
  expect tab.is_disabled("Take back")
  draw_exit(tab)
  expect tab.is_enabled("Take back")
  wait(10s)
  expect figure(tab, "home") > 60 and tab.is_enabled("Take back")
  tab.press("z")
  expect scores(tab) == ["0", "150", "3", "45 s"] and tab.is_disabled("Take back")
  draw_exit(tab)
  run_to_end(tab)
  expect scores(tab)[..3] == ["150", "0", "2"] and goals_met(tab) == 3
}

test "Take back doesn't flicker while two strokes bring the ants home" {
  set_time_limit(120s)
  tab = open_game()
  pause_at_start(tab)
  draw_exit(tab)
  drag(tab, [(520, 274), (640, 255)])
  tab.click("Pause")
  while tab.count(css("#trails")) == 0 {
    expect tab.is_enabled("Take back")
    wait(200ms)
  }

  expect scores(tab) == ["150", "0", "1", "29 s"]
}

test "a z in a level's name is just a letter" {
  tab = open_game()
  draw_slip(tab)
  tab.click("My levels")
  tab.click("Copy this level")
  tab.type("Name", "Ring")
  tab.press_in("Name", "z")
  expect tab.value("Name") == "Ringz" and kept(tab)[0].name == "Ringz"
}

test "in any window, Take back is beside Pause, with all of its label" {
  tab = if each(false, true) { edit_ring() } else { open_game() }
  if tab.is_visible("Play") { tab.click("Play") }
  for (width, height) in [(320, 568), (390, 800), (441, 800), (568, 320), (800, 390), (1280, 800)] {
    tab.resize(width, height)
    wait(200ms)
    (pause, back) = (tab.bounding_box("Pause"), tab.bounding_box("Take back"))
    expect back.y == pause.y and back.height == pause.height
    expect 0.0 < back.x - pause.x - pause.width < 10.0 and back.x + back.width < F64(width)
    for label in ["Pause", "Take back", "Fast", "Restart", "Hint"] {
      expect not tab.overflows_horizontally(label)
    }
  }
}
