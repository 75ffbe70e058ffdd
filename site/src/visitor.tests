// How the page tests open the page, and click their way round it.
import json { Json }
import test_tabs { BrowserTab, open_blank_tab, wait }

import ./rules/made { Made }
import ./stored { Entry }

// Few frames keep a long round quick to test, and the ticks come at the same rate anyway.
pub fn open_game(address: Str = "/") -> BrowserTab { open_in("tab", address) }

// How a browser's levels were saved: each under its own key, or all under one, as an earlier
// version of the game did.
pub type Format = today | earlier

// This is spelled out here so that the game's own type can't drift from what browsers hold.
pub data EarlierLevels { levels: Map<Int, Made>, next_id: Int }
pub EarlierLevels is Json

// Opens a link in the browser of that name, which has saved these levels, numbered from 0.
pub fn open_in(
  browser: Str,
  link: Str,
  levels: [Made] = [],
  format: Format = :today,
) -> BrowserTab {
  tab = open_blank_tab(browser: browser)
  tab.set_frame_rate(5)
  match format {
    :today => for id, level in levels { keep_elsewhere(tab, id, level) }
    :earlier => {
      var earlier = EarlierLevels { levels: Map(), next_id: levels.size }
      for id, level in levels { earlier.levels[id] = level }
      tab.store(:local, "ant-mill.levels", json.encode(earlier))
    }
  }

  tab.visit(if link.cut('?').1 is some(query) { "/?{query}" } else { "/" })
  wait(400ms)
  tab
}

// Saves a level as another tab would. With a low number, that tab was the first.
pub fn keep_elsewhere(tab: BrowserTab, id: Int, level: Made) {
  tab.store(:local, "ant-mill.level/{id}", json.encode(Entry { level }))
}

pub fn click_all(tab: BrowserTab, labels: [Str]) {
  for label in labels { tab.click(label) }
}
