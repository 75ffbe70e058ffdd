// What the page tests read off the page. Places are in the field's own units.
import test_tabs { BrowserTab, TestColor, TestFile, becomes_true, css, wait }

import ./player { pixel }
import ./rules/fixtures { exit }
import ./rules/recording { Recording }

fn color_on(tab: BrowserTab, canvas: Str, x: Int, y: Int) -> TestColor {
  tab.color_at(css(canvas), pixel(tab, x), pixel(tab, y))
}

// This reads the top canvas, which has the ants and the scent, or the editor's marks.
pub fn color(tab: BrowserTab, x: Int, y: Int) -> TestColor { color_on(tab, "#ants, #plan", x, y) }

pub fn scenery_color(tab: BrowserTab, x: Int, y: Int) -> TestColor {
  color_on(tab, "#scenery", x, y)
}

pub fn picture_color(tab: BrowserTab, x: Int, y: Int) -> TestColor {
  color_on(tab, "#trails", x, y)
}

pub fn has_scent(tab: BrowserTab, x: Int, y: Int) -> Bool {
  wait(200ms)
  tint = color(tab, x, y)

  // The hint is pure white.
  tint.a > 90 and tint.r < 255
}

// Whether there's any amber in a small square round a place.
pub fn has_ants(tab: BrowserTab, x: Int, y: Int) -> Bool {
  List
    .filled_by(36, i => color(tab, x - 12 + i % 6 * 5, y - 12 + i / 6 * 5))
    .any(tint => tint.r > tint.b + 80)
}

// Whether there's a hint's white ring round a place.
pub fn shows_hint(tab: BrowserTab, x: Int = exit[0].x, y: Int = exit[0].y) -> Bool {
  wait(200ms)
  [color(tab, x, y - 13), color(tab, x, y + 13)].all(tint => tint.r > 220 and tint.b > 220)
}

// The scoreboard's home, marching, drops and time.
pub fn scores(tab: BrowserTab) -> List<Text> { tab.texts(css("#home, #marching, #drops, #time")) }

pub fn figure(tab: BrowserTab, id: Str) -> Int {
  tab.texts(css("#{id}"))[0].cut(' ').0.to_int() else panic("#{id} isn't a number")
}

// How many stars the round that has just ended has earned.
pub fn goals_met(tab: BrowserTab) -> Int { tab.count(css(".goals .met")) }

// The stars of each of the eight levels.
pub fn level_stars(tab: BrowserTab) -> List<Int> { lit_stars(tab, ".levels") }

// These three read each row of "My levels", which has to be open.
pub fn listed_names(tab: BrowserTab) -> List<Text> { tab.texts(css(".about strong")) }

pub fn listed_standings(tab: BrowserTab) -> List<Text> { tab.texts(css(".standing")) }

pub fn listed_stars(tab: BrowserTab) -> List<Int> { lit_stars(tab, ".about") }

fn lit_stars(tab: BrowserTab, within: Str) -> List<Int> {
  rows = tab.texts(css("{within} b"))
  expect rows.all(row => row == "★".repeat(row.char_count()))
  rows.map(row => row.char_count())
}

pub fn copied_link(tab: BrowserTab) -> Text { tab.copied() else panic("nothing was copied") }

// The round on one of the eight levels that the copied link replays.
pub fn copied_round(tab: BrowserTab) -> Recording {
  recording.from_code(copied_link(tab).cut('=').1 else "") else panic("the link doesn't open")
}

pub fn wait_for_download(tab: BrowserTab) -> TestFile {
  // Chromium encodes a picture between real frames, and taking a screenshot makes it draw one.
  expect becomes_true(30s, () => {
    tab.screenshot("saving")
    tab.downloads().size == 1
  })

  tab.downloads()[0]
}
