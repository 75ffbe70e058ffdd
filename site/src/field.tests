import test_tabs { css, wait }

import ./player { drag, figure, has_scent, open_game }

with test_tabs

test "on a phone the field lies on its side, and strokes land where they're drawn" {
  set_time_limit(120s)
  tab = open_game()
  tab.resize(390, 800)
  wait(400ms)
  box = tab.bounding_box(css("#ants"))
  expect box.height > box.width > 340.0 and not tab.overflows_horizontally(css("html"))

  // On its side, the field's (x, y) is at (720 - y, x).
  drag(tab, [(419, 318), (446, 520)])
  expect has_scent(tab, 440, 480)
  wait(20s)
  expect tab.texts(css("h2")) == ["All 150 ants are home!"]
  button = tab.bounding_box("Try again")
  expect button.y + button.height < 800.0
}

test "on its side, the arrow keys still move the cursor the way they point" {
  tab = open_game()
  tab.resize(390, 800)
  wait(400ms)
  tab.focus(css("#ants"))
  tab.press("enter")
  for _ in 0..4 { tab.press("right") }
  tab.press("enter")
  expect has_scent(tab, 360, 330) and not has_scent(tab, 280, 330) and figure(tab, "drops") == 2
}

test "in half of a phone's screen, the field still fills the width" {
  tab = open_game()
  tab.resize(400, 390)
  wait(400ms)
  expect tab.bounding_box(css("#ants")).width > 340.0
}

test "random clicks, keys and reloads break nothing" {
  set_time_limit(120s)
  open_game().run_random_steps(40)
}
