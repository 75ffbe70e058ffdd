import test_tabs { css, wait }

import ./visitor { open_game }

with test_tabs

test "in a small window, the scoreboard's figures are level, and its labels are whole and apart" {
  (width, height) = each((320, 568), (800, 390))
  tab = open_game()
  tab.resize(width, height)
  tab.click("Level 8, The Great March")
  wait(200ms)
  figures = tab.bounding_boxes(css("dd"))
  expect figures.size == 4 and figures.all(box => box.y == figures[0].y)
  for label in ["Home", "Marching", "Drops", "Time left"] {
    expect not tab.overflows_horizontally(css("dt", text: label))
  }

  expect not tab.overflows_horizontally(css(".scoreboard"))
}
