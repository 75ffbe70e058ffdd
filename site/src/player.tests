// What the page tests do with the field, in its own units.
import test_tabs { BrowserTab, TestColor, css, open_blank_tab, wait }

// The top canvas, in a round or in the editor.
const field = "#ants, #plan"

// Few frames keep a long round quick to test, and the ticks come at the same rate anyway.
pub fn open_game(address: Str = "/") -> BrowserTab {
  tab = open_blank_tab()
  tab.set_frame_rate(5)
  tab.visit(address)
  wait(400ms)
  tab
}

pub fn pixel(tab: BrowserTab, units: Int) -> F64 {
  box = tab.bounding_box(css(field))
  F64(units) * max(box.width, box.height) / 960.0
}

pub fn point_to(tab: BrowserTab, x: Int, y: Int) {
  tab.point_at(css(field), pixel(tab, x), pixel(tab, y))
}

pub fn drag(tab: BrowserTab, points: [(Int, Int)]) {
  for i, (x, y) in points {
    point_to(tab, x, y)
    if i == 0 { tab.pointer_down() }
  }

  tab.pointer_up()
}

// This stroke leaves the first level's mill for its nest.
pub fn draw_exit(tab: BrowserTab) { drag(tab, [(318, 301), (520, 274)]) }

// This one is far from any ant.
pub fn draw_slip(tab: BrowserTab) { drag(tab, [(15, 15), (35, 15)]) }

// Starts the round afresh, and pauses it before its first tick.
pub fn pause_at_start(tab: BrowserTab) {
  tab.click("Restart")
  tab.click("Pause")
}

pub fn color(tab: BrowserTab, x: Int, y: Int) -> TestColor {
  tab.color_at(css(field), pixel(tab, x), pixel(tab, y))
}

pub fn has_scent(tab: BrowserTab, x: Int, y: Int) -> Bool {
  wait(200ms)
  tint = color(tab, x, y)

  // The hint is pure white.
  tint.a > 90 and tint.r < 255
}

// Whether there's any amber in a small square round a place.
pub fn has_ants(tab: BrowserTab, x: Int, y: Int) -> Bool {
  List
    .filled_by(36, i => color(tab, x - 12 + i % 6 * 5, y - 12 + i / 6 * 5))
    .any(tint => tint.r > tint.b + 80)
}

// The scoreboard's home, marching, drops and time.
pub fn scores(tab: BrowserTab) -> List<Text> { tab.texts(css("#home, #marching, #drops, #time")) }

pub fn figure(tab: BrowserTab, id: Str) -> Int {
  tab.texts(css("#{id}"))[0].cut(' ').0.to_int() else panic("#{id} isn't a number")
}
