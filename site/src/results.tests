import math
import test_tabs { BrowserTab, TestColor, css, wait }

import ./onlooker { figure, goals_met, picture_color, scores, wait_for_download }
import ./player { drag, draw_exit }
import ./visitor { open_game }

with test_tabs

// The ring is made of fine threads, so one pixel might fall between them.
fn brightest_near(tab: BrowserTab, x: Int, y: Int) -> TestColor {
  List.filled_by(7, i => picture_color(tab, x, y - 6 + 2 * i)).max_by(color => color.r) else never
}

test "a round that's won ends with the count, three stars and golden trails" {
  set_time_limit(120s)
  tab = open_game()
  draw_exit(tab)
  wait(22s)
  expect tab.texts(css("h2")) == ["All 150 ants are home!"]
  seconds_left = scores(tab)[3].cut(' ').0.to_int() else panic("the time isn't a number")
  expect tab.texts(css("#summary")) == ["It took them {45 - seconds_left} seconds."]
  expect goals_met(tab) == 3

  ring = brightest_near(tab, 330, 500)
  expect ring.r > 150 and ring.g > ring.b and picture_color(tab, 330, 400).r < 30
  expect picture_color(tab, 318, 301) == TestColor { r: 95, g: 224, b: 208, a: 255 }

  tab.click("Save picture")
  saved = wait_for_download(tab)
  expect saved.name == "ant-mill-the-ring.png" and saved.body[1..4] == "PNG".bytes
  expect saved.body.be32(16) == 1920

  tab.click("Try again")
  expect scores(tab) == ["0", "150", "3", "45 s"] and tab.count(css("#trails")) == 0
}

test "when time runs out, the ants that are still out are counted, and drawn in pink" {
  set_time_limit(120s)
  tab = open_game()
  drag(tab, [(600, 420), (700, 420)])
  wait(44s)
  expect tab.count(css("h2")) == 0
  wait(1500ms)
  expect tab.texts(css("h2, #summary"))
    == ["None of the 150 ants got home.", "Time ran out with 150 still marching."]
  expect goals_met(tab) == 0 and scores(tab) == ["0", "150", "2", "0 s"]
  ring = brightest_near(tab, 330, 500)
  expect ring.r > 150 and ring.b > ring.g
}

test "a mill that nobody touches goes on, and never comes to a result" {
  set_time_limit(120s)
  tab = open_game()
  wait(47s)
  expect scores(tab) == ["0", "150", "3", "45 s"] and tab.count(css("h2")) == 0
  draw_exit(tab)
  wait(22s)
  expect tab.texts(css("h2")) == ["All 150 ants are home!"]
}

test "a round that empties two mills of three earns one star, and the third is drawn in pink" {
  set_time_limit(120s)
  tab = open_game()
  tab.click("Level 8, The Great March")
  drag(tab, [(185, 226), (365, 313)])
  drag(tab, [(450, 368), (540, 368), (645, 345)])
  drag(tab, [(680, 328), (740, 285), (800, 200)])
  tab.click("Fast")
  wait(11s)

  home = figure(tab, "home")
  expect 150 <= home <= 200 and figure(tab, "marching") == 300 - home
  expect tab.texts(css("h2")) == ["{home} of 300 ants got home."]
  expect tab.texts(css(".goals .met")) == ["Earned: Half of the ants home"]
  (emptied, left) = (brightest_near(tab, 160, 209), brightest_near(tab, 150, 630))
  expect emptied.g > emptied.b and left.b > left.g

  // This is the last level.
  expect tab.is_visible("Try again") and not tab.is_visible("Next level")
}

test "a round that ends in a new mill says so" {
  set_time_limit(120s)
  tab = open_game()
  drag(tab, [(318, 301), (520, 301)])
  drag(tab, [(518, 301), (545, 308), (564, 328), (570, 355), (562, 382), (542, 400), (515, 405)])
  drag(tab, [(515, 405), (488, 398), (470, 378), (465, 351), (473, 325), (492, 307), (525, 301)])
  tab.click("Fast")
  wait(12s)
  expect tab.texts(css("#summary")) == ["Time ran out, and they had started another mill."]
}

// How many of 60 spots on a ring have some color. Only trails can cover most of it.
fn lit_spots(tab: BrowserTab, x: Int, y: Int, radius: F64) -> Int {
  angles = List.filled_by(60, i => F64(i) * math.tau / 60.0)
  angles.count(angle => {
    (right, down) = (angle.cos() * radius, angle.sin() * radius)
    picture_color(tab, x + right.to_int_clamped(-99, 99), y + down.to_int_clamped(-99, 99)).r > 100
  })
}

test "the picture has the trails of all three mills of The Great March" {
  set_time_limit(120s)
  tab = open_game()
  tab.click("Level 8, The Great March")
  drag(tab, [(700, 660), (760, 660)])
  tab.click("Fast")
  wait(11s)
  for (x, y) in [(150, 560), (210, 160), (520, 440)] {
    expect lit_spots(tab, x, y, 70.0) >= 55 and lit_spots(tab, x, y, 20.0) == 0
  }
}
