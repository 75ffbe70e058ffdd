// How the page tests open the page, and click their way round it.
import json
import test_tabs { BrowserTab, open_blank_tab, wait }

import ./rules/made { Made }
import ./rules/shelf { Shelf }

// Few frames keep a long round quick to test, and the ticks come at the same rate anyway.
pub fn open_game(address: Str = "/") -> BrowserTab {
  tab = open_blank_tab()
  tab.set_frame_rate(5)
  tab.visit(address)
  wait(400ms)
  tab
}

// Opens a link in a browser of its own, which has these levels from an earlier version.
pub fn open_in(browser: Str, link: Str, levels: [Made] = []) -> BrowserTab {
  var shelf = Shelf()
  for level in levels { _ = shelf.add(level) }
  tab = open_blank_tab(browser: browser)
  tab.set_frame_rate(5)
  if levels.size > 0 { tab.store(:local, "ant-mill.levels", json.encode(shelf)) }
  tab.visit("/?{link.cut('?').1 else ""}")
  wait(400ms)
  tab
}

pub fn click_all(tab: BrowserTab, labels: [Str]) {
  for label in labels { tab.click(label) }
}
