// What the tests of made levels do with the page.
import json { Json }
import test_tabs { BrowserTab, css, open_blank_tab, wait }

import ./player { color, drag, open_game, pause_at_start }
import ./rules/made { Made }
import ./rules/parcel { parcel_of }
import ./rules/shelf { Entry, Shelf }

pub fn link_to(made: Made) -> Text {
  "/?level={parcel_of(made, none)?.code() else panic("it hasn't been won")}"
}

// Opens a link in a browser of its own, which has these levels from an earlier version.
pub fn open_in(browser: Str, link: Str, levels: [Made] = []) -> BrowserTab {
  var shelf = Shelf()
  for level in levels { _ = shelf.add(level) }
  tab = open_blank_tab(browser: browser)
  tab.set_frame_rate(5)
  if levels.size > 0 { tab.store(:local, "ant-mill.levels", json.encode(shelf)) }
  tab.visit("/?{link.cut('?').1 else ""}")
  wait(400ms)
  tab
}

pub fn click_all(tab: BrowserTab, labels: [Str]) {
  for label in labels { tab.click(label) }
}

// Opens the editor on a copy of The Ring.
pub fn edit_ring() -> BrowserTab {
  tab = open_game()
  tab.click("My levels")
  tab.click("Copy this level")
  tab
}

pub fn kept(tab: BrowserTab) -> List<Made> {
  var levels = (read_key<Shelf>(tab, "ant-mill.levels") else Shelf()).levels
  for key in tab.stored_keys(:local) {
    id = key.strip_prefix("ant-mill.level/")?.to_int() else continue
    if read_key<Entry>(tab, key)?.level is some(level) {
      levels[id] = level
    } else {
      _ = levels.swap_remove(id)
    }
  }

  levels.keys().sorted().map(id => levels[id])
}

// Saves a level as another tab would. With a low number, that tab was the first.
pub fn keep_elsewhere(tab: BrowserTab, id: Int, level: Made) {
  tab.store(:local, "ant-mill.level/{id}", json.encode(Entry { level }))
}

fn read_key<T: Json + Owned>(tab: BrowserTab, key: Str) -> T? {
  json.try_decode<T>(try tab.stored(:local, key)) else panic("{key} can't be read")
}

// Draws one stroke at tick 0, and lets the round run to its end.
pub fn play_stroke(tab: BrowserTab, points: [(Int, Int)] = [(318, 301), (520, 274)]) {
  pause_at_start(tab)
  drag(tab, points)
  tab.click("Pause")
  run_to_end(tab)
}

pub fn run_to_end(tab: BrowserTab) {
  tab.click("Fast")
  while tab.count(css("#trails")) == 0 { wait(1s) }
}

// Whether there's a hint's white ring round a place.
pub fn shows_hint(tab: BrowserTab, x: Int = 318, y: Int = 301) -> Bool {
  wait(200ms)
  [color(tab, x, y - 13), color(tab, x, y + 13)].all(tint => tint.r > 220 and tint.b > 220)
}
