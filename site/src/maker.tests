// What the tests of made levels do with the page.
import json { Json }
import test_tabs { BrowserTab }

import ./onlooker { listed_standings, listed_stars }
import ./rules/made { Made }
import ./rules/parcel { parcel_of }
import ./stored { Entry }
import ./visitor { EarlierLevels, open_game }

pub fn link_to(made: Made) -> Text {
  "/?level={parcel_of(made, none)?.code() else panic("it hasn't been won")}"
}

// Opens the editor on a copy of The Ring.
pub fn edit_ring() -> BrowserTab {
  tab = open_game()
  tab.click("My levels")
  tab.click("Copy this level")
  tab
}

// The levels that the browser holds, in either format, in the order of their numbers.
pub fn kept(tab: BrowserTab) -> List<Made> {
  var levels = read_key<EarlierLevels>(tab, "ant-mill.levels")?.levels else Map()
  for key in tab.stored_keys(:local) {
    id = key.strip_prefix("ant-mill.level/")?.to_int() else continue
    if read_key<Entry>(tab, key)?.level is some(level) {
      levels[id] = level
    } else {
      _ = levels.swap_remove(id)
    }
  }

  levels.keys().sorted().map(id => levels[id])
}

fn read_key<T: Json + Owned>(tab: BrowserTab, key: Str) -> T? {
  json.try_decode<T>(try tab.stored(:local, key)) else panic("{key} can't be read")
}

// The standing and the stars of the only level in "My levels".
pub fn only_row(tab: BrowserTab) -> (Text, Int) {
  tab.click("My levels")
  ([words], [stars]) =
    (listed_standings(tab), listed_stars(tab)) else panic("there should be one level")
  tab.click("Close")
  (words, stars)
}

const how_to_win = "To get a hint and a link, play this level and get nine in ten home."

pub fn has_link(tab: BrowserTab) -> Bool {
  expect tab.is_visible(how_to_win) != tab.is_visible("Copy level link")
  tab.is_visible("Copy level link")
}
