import test_tabs { css, wait }

import ./onlooker { color, has_scent, scenery_color, scores }
import ./player { draw_exit }
import ./visitor { open_game }

with test_tabs

test "choosing a level in the middle of a round starts that level afresh" {
  tab = open_game()
  draw_exit(tab)
  wait(2s)
  tab.click("Level 5, Twin Mills")
  expect tab.texts(css("#level")) == ["Level 5 Twin Mills"]
  expect scores(tab) == ["0", "220", "4", "40 s"]
  expect has_scent(tab, 190, 615) and not has_scent(tab, 480, 280)

  // The scenery is this level's too, with a puddle where the first has none.
  puddle = scenery_color(tab, 830, 210)
  expect puddle.b > puddle.r + 40
}

test "Next level goes on from a finished round" {
  set_time_limit(120s)
  tab = open_game()
  draw_exit(tab)
  wait(20s)
  tab.click("Next level")
  expect tab.texts(css("#level")) == ["Level 2 Round the Root"]
  expect scores(tab) == ["0", "150", "3", "40 s"]
}

test "only the first level shows its hint without being asked" {
  tab = open_game()
  expect color(tab, 519, 274).a > 100
  tab.click("Level 2, Round the Root")
  wait(200ms)
  expect color(tab, 414, 530).a == 0
  tab.click("Hint")
  wait(200ms)
  expect color(tab, 414, 530).a > 100
}
