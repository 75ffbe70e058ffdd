// What the page tests read off the page. Places are in the field's own units.
import test_tabs { BrowserTab, TestColor, css, wait }

import ./player { field, pixel }
import ./rules/fixtures { exit }

pub fn color(tab: BrowserTab, x: Int, y: Int) -> TestColor {
  tab.color_at(css(field), pixel(tab, x), pixel(tab, y))
}

pub fn has_scent(tab: BrowserTab, x: Int, y: Int) -> Bool {
  wait(200ms)
  tint = color(tab, x, y)

  // The hint is pure white.
  tint.a > 90 and tint.r < 255
}

// Whether there's any amber in a small square round a place.
pub fn has_ants(tab: BrowserTab, x: Int, y: Int) -> Bool {
  List
    .filled_by(36, i => color(tab, x - 12 + i % 6 * 5, y - 12 + i / 6 * 5))
    .any(tint => tint.r > tint.b + 80)
}

// Whether there's a hint's white ring round a place.
pub fn shows_hint(tab: BrowserTab, x: Int = exit[0].x, y: Int = exit[0].y) -> Bool {
  wait(200ms)
  [color(tab, x, y - 13), color(tab, x, y + 13)].all(tint => tint.r > 220 and tint.b > 220)
}

// The scoreboard's home, marching, drops and time.
pub fn scores(tab: BrowserTab) -> List<Text> { tab.texts(css("#home, #marching, #drops, #time")) }

pub fn figure(tab: BrowserTab, id: Str) -> Int {
  tab.texts(css("#{id}"))[0].cut(' ').0.to_int() else panic("#{id} isn't a number")
}
