import test_tabs { css }

import ./maker { edit_ring, kept, only_row }
import ./onlooker { copied_link, figure, listed_names, scores }
import ./player { draw_exit, pause_at_start, run_to_end }
import ./visitor { click_all, open_game }

with test_tabs

const not_kept = "This round wasn't kept, because another tab changed the level."

test "a round that's under way when another tab changes its level says that it wasn't kept" {
  set_time_limit(120s)
  (tab, other) = (edit_ring(), open_game())
  click_all(other, ["My levels", "Edit The Ring"])
  tab.click("Play")
  pause_at_start(tab)
  draw_exit(tab)
  tab.click("Pause")
  other.type("Drops", "2")
  run_to_end(tab)
  expect scores(tab) == ["150", "0", "2", "29 s"] and tab.is_visible(not_kept)
  expect only_row(tab) == ("Not won yet", 0)
  expect ["Copy link", "Copy level link", "Watch solution"].all(it => not tab.is_visible(it))

  // Its replay is still of the level that it was played on.
  tab.click("Watch replay")
  run_to_end(tab)
  expect scores(tab) == ["150", "0", "2", "29 s"]
  tab.click("Try it yourself")
  expect scores(tab) == ["0", "150", "2", "45 s"]
}

test "the results say whether a round was kept as it ended, whatever another tab does later" {
  set_time_limit(120s)
  (tab, other) = (edit_ring(), open_game())
  click_all(other, ["My levels", "Edit The Ring"])
  tab.click("Play")
  draw_exit(tab)
  other.type("Drops", "2")
  run_to_end(tab)
  other.click("Undo")
  expect tab.is_visible(not_kept) and not tab.is_visible("Copy level link")

  tab.click("Try again")
  draw_exit(tab)
  other.type("Name", "Renamed")
  run_to_end(tab)
  expect not tab.is_visible(not_kept) and kept(tab)[0].is_won()
  other.type("Drops", "2")
  expect not tab.is_visible(not_kept)
  tab.click("Try again")
  expect scores(tab) == ["0", "150", "2", "45 s"]
}

test "a round is kept after all if the other tab undoes its change before the end" {
  set_time_limit(120s)
  changed = "This level has changed. Your next try will be on its new version."
  (tab, other) = (edit_ring(), open_game())
  click_all(other, ["My levels", "Edit The Ring"])
  tab.click("Play")
  pause_at_start(tab)
  draw_exit(tab)
  other.type("Drops", "2")
  expect tab.is_visible(changed) and figure(tab, "drops") == 2 and tab.count(css(".drops svg")) == 3
  other.click("Undo")
  expect not tab.is_visible(changed)
  tab.click("Pause")
  run_to_end(tab)
  expect figure(tab, "home") == 150 and not tab.is_visible(not_kept)
  expect only_row(tab) == ("Won · best 150 home", 3)
}

test "a level that another tab deletes can still be won, and its link brings it back as received" {
  set_time_limit(120s)
  (tab, other) = (edit_ring(), open_game())
  tab.click("Play")
  pause_at_start(tab)
  draw_exit(tab)
  click_all(other, ["My levels", "Delete The Ring", "Delete"])
  expect tab.is_visible("This level isn't in My levels. Open its link to keep it.")
  tab.click("Pause")
  run_to_end(tab)
  tab.click("My levels")
  expect figure(tab, "home") == 150 and listed_names(tab) == []
  click_all(tab, ["Close", "Copy level link"])
  friend = open_game(copied_link(tab))
  expect only_row(friend) == ("Received", 0) and kept(friend)[0].name == "The Ring"
}
