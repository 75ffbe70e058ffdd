import test_tabs { BrowserTab, css, wait }

import ./maker { kept }
import ./player { drag, draw_exit, open_game }

with test_tabs

fn stars(tab: BrowserTab) -> List<Int> {
  tab.texts(css(".levels b")).map(text => text.char_count())
}

test "stars outlast a reload and a worse round, and the page opens at the next level to win" {
  set_time_limit(120s)
  tab = open_game()
  expect stars(tab).sum() == 0
  draw_exit(tab)
  wait(20s)
  expect stars(tab)[0] == 3 and stars(tab).sum() == 3

  tab.reload()
  expect tab.texts(css("#level")) == ["Level 2 Round the Root"]
  tab.click("Level 1, The Ring")
  drag(tab, [(600, 420), (700, 420)])
  wait(46s)
  expect tab.texts(css("#summary")) == ["Time ran out with 150 still marching. Your best is 150."]
  expect stars(tab)[0] == 3
}

test "stars go to the level that was played" {
  set_time_limit(120s)
  tab = open_game()
  tab.click("Level 2, Round the Root")
  drag(tab, [(215, 499), (415, 530)])
  drag(tab, [(450, 533), (520, 525), (580, 495), (625, 447)])
  tab.click("Fast")
  wait(11s)
  expect stars(tab) == [0, 3, 0, 0, 0, 0, 0, 0]
}

test "saved progress that makes no sense is set aside" {
  tab = open_game()
  tab.store(:local, "ant-mill.progress", `{"bests":{"The Ring":{"stars":2,"home":140}}}`)
  expect stars(tab).sum() == 2
  tab.store(:local, "ant-mill.progress", `{"bests":{"The Ring":{"stars":9,"home":140}}}`)
  tab.reload()
  expect stars(tab).sum() == 0 and tab.texts(css("#level")) == ["Level 1 The Ring"]
}

test "stars that were saved before there were made levels stay with the eight, and not with a copy" {
  tab = open_game()
  earlier = `{"bests":{"The Ring":{"stars":2,"home":140}}}`
  tab.store(:local, "ant-mill.progress", earlier)
  tab.click("My levels")
  tab.click("Copy this level")
  expect stars(tab).sum() == 2 and kept(tab)[0].best.stars == 0
  tab.click("My levels")
  tab.click("Delete The Ring")
  tab.click("Delete")
  expect tab.stored(:local, "ant-mill.progress") == earlier
}
