import test_tabs { BrowserTab, TestColor, becomes_true, css, wait }

import ./player { drag, draw_exit, open_game, scores }

with test_tabs

fn painted(tab: BrowserTab, x: Int, y: Int) -> TestColor {
  scale = tab.bounding_box(css("#trails")).width / 960.0
  tab.color_at(css("#trails"), F64(x) * scale, F64(y) * scale)
}

// The ring is made of fine threads, so one pixel might fall between them.
fn brightest_in_ring(tab: BrowserTab) -> TestColor {
  List.filled_by(7, i => painted(tab, 330, 494 + 2 * i)).max_by(color => color.r) else never
}

test "a round that's won ends with the count, three stars and golden trails" {
  set_time_limit(120s)
  tab = open_game()
  draw_exit(tab)
  wait(22s)
  expect tab.texts(css("h2")) == ["All 150 ants are home!"]
  seconds_left = scores(tab)[3].cut(' ').0.to_int() else panic("the time isn't a number")
  expect tab.texts(css("#summary")) == ["It took them {45 - seconds_left} seconds."]
  expect tab.count(css(".goals .met")) == 3

  ring = brightest_in_ring(tab)
  expect ring.r > 150 and ring.g > ring.b and painted(tab, 330, 400).r < 30
  expect painted(tab, 318, 301) == TestColor { r: 95, g: 224, b: 208, a: 255 }

  tab.click("Save picture")

  // Chromium encodes a picture between real frames, and taking a screenshot makes it draw one.
  expect becomes_true(30s, () => {
    tab.screenshot("saving")
    tab.downloads().size == 1
  })

  saved = tab.downloads()[0]
  expect saved.name == "ant-mill-the-ring.png" and saved.body[1..4] == "PNG".bytes
  expect saved.body.be32(16) == 1920

  tab.click("Try again")
  expect scores(tab) == ["0", "150", "3", "45 s"] and tab.count(css("#trails")) == 0
}

test "when time runs out, the ants that are still out are counted, and drawn in pink" {
  set_time_limit(120s)
  tab = open_game()
  drag(tab, [(600, 420), (700, 420)])
  wait(44s)
  expect tab.count(css("h2")) == 0
  wait(1500ms)
  expect tab.texts(css("h2, #summary"))
    == ["None of the 150 ants got home.", "Time ran out with 150 still marching."]
  expect tab.count(css(".goals .met")) == 0 and scores(tab) == ["0", "150", "2", "0 s"]
  ring = brightest_in_ring(tab)
  expect ring.r > 150 and ring.b > ring.g
}

test "a mill that nobody touches goes on, and never comes to a result" {
  set_time_limit(120s)
  tab = open_game()
  wait(47s)
  expect scores(tab) == ["0", "150", "3", "45 s"] and tab.count(css("h2")) == 0
  draw_exit(tab)
  wait(22s)
  expect tab.texts(css("h2")) == ["All 150 ants are home!"]
}
