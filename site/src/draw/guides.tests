import test_tabs { BrowserTab, wait }

import ../onlooker { color, figure }
import ../player { drag, point_to }
import ../rules/geometry { point }
import ../rules/levels { levels }
import ../visitor { open_game }

with test_tabs

fn shows_arrowhead(tab: BrowserTab, tip: Point) -> Bool {
  wait(200ms)
  tint = color(tab, tip.x, tip.y)
  tint.a > 100 and tint.r > 230
}

test "the hint is still there once the player has begun to trace it" {
  tab = open_game()
  point_to(tab, 318, 301)
  tab.pointer_down()
  point_to(tab, 350, 297)
  expect shows_arrowhead(tab, point(520, 274))
}

test "each arrow of each hint shows until its stroke is finished, even on the last drop" {
  set_time_limit(120s)
  index = each(0..levels.size)
  level = levels[index]
  tab = open_game()
  tab.click("Level {index + 1}, {level.name}")
  tab.click("Pause")
  if index > 0 { tab.click("Hint") }
  for _ in level.hint.size..level.drops { drag(tab, [(920, 690), (940, 690)]) }
  for points in level.hint {
    tip = points[points.size - 1]
    expect shows_arrowhead(tab, tip)
    point_to(tab, points[0].x, points[0].y)
    tab.pointer_down()
    point_to(tab, (points[0].x + points[1].x) / 2, (points[0].y + points[1].y) / 2)
    expect shows_arrowhead(tab, tip)
    tab.pointer_up()
    expect not shows_arrowhead(tab, tip)
  }

  expect figure(tab, "drops") == 0
}
