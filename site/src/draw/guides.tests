import test_tabs { BrowserTab, wait }

import ../player { color, open_game, point_to }
import ../rules/geometry { point }

with test_tabs

fn shows_arrowhead(tab: BrowserTab, tip: Point) -> Bool {
  wait(200ms)
  tint = color(tab, tip.x, tip.y)
  tint.a > 100 and tint.r > 230
}

test "the hint is still there once the player has begun to trace it" {
  tab = open_game()
  point_to(tab, 318, 301)
  tab.pointer_down()
  point_to(tab, 350, 297)
  expect shows_arrowhead(tab, point(520, 274))
}
