// What the page tests do with the field, in its own units.
import test_tabs { BrowserTab, css, wait }

import ./rules/fixtures { exit, slip }
import ./rules/geometry { Point }

// The top canvas, in a round or in the editor.
const field = "#ants, #plan"

pub fn pixel(tab: BrowserTab, units: Int) -> F64 {
  box = tab.bounding_box(css(".field"))
  F64(units) * max(box.width, box.height) / 960.0
}

pub fn point_to(tab: BrowserTab, x: Int, y: Int) {
  tab.point_at(css(field), pixel(tab, x), pixel(tab, y))
}

pub fn drag(tab: BrowserTab, points: [(Int, Int)]) {
  for i, (x, y) in points {
    point_to(tab, x, y)
    if i == 0 { tab.pointer_down() }
  }

  tab.pointer_up()
}

fn drag_along(tab: BrowserTab, stroke: [Point]) { drag(tab, stroke.map(it => (it.x, it.y))) }

pub fn draw_exit(tab: BrowserTab) { drag_along(tab, exit) }

pub fn draw_slip(tab: BrowserTab) { drag_along(tab, slip) }

// Tabs to the field, and presses each key some number of times.
pub fn press_keys(tab: BrowserTab, keys: [(Str, Int)]) {
  tab.focus(css(field))
  for (key, times) in keys {
    for _ in 0..times { tab.press(key) }
  }
}

// Starts the round afresh, and pauses it before its first tick.
pub fn pause_at_start(tab: BrowserTab) {
  tab.click("Restart")
  tab.click("Pause")
}

// Draws one stroke at tick 0, and lets the round run to its end.
pub fn play_stroke(tab: BrowserTab, stroke: [Point] = exit) {
  pause_at_start(tab)
  drag_along(tab, stroke)
  tab.click("Pause")
  run_to_end(tab)
}

pub fn run_to_end(tab: BrowserTab) {
  tab.click("Fast")
  while tab.count(css("#trails")) == 0 { wait(1s) }
}
