import test_tabs { css, wait }

import ./maker { kept, link_to, open_in, run_to_end }
import ./player { drag, has_ants, scores }
import ./rules/fixtures { played, ring_copy, stray }
import ./rules/geometry { point }
import ./rules/layout { Layout }

with test_tabs

// This nest is so near the ring that every ant is home by tick 1246, with no stroke at all.
fn doorstep() -> Made {
  var level = Made { name: "Doorstep", layout: Layout { ..ring_copy(), nest: point(489, 400) } }
  level.record(played(level.level(), [stray], tick: 1300))
  level
}

test "a round whose ants are all home before its first stroke ends with that stroke, and counts" {
  set_time_limit(120s)
  tab = open_in("friend", link_to(doorstep()))
  wait(42s)
  expect scores(tab) == ["150", "0", "3", "45 s"]
  drag(tab, [(600, 420), (700, 420)])
  expect tab.texts(css("h2")) == ["All 150 ants are home!"] and kept(tab)[0].best.stars == 3
  tab.click("Watch replay")
  run_to_end(tab)
  expect scores(tab) == ["150", "0", "2", "45 s"]
}

test "ants that got home before a mill was set up again don't come back as ghosts" {
  set_time_limit(120s)
  tab = open_in("friend", link_to(doorstep()))
  wait(45s)
  expect scores(tab)[..2] == ["0", "150"]
  for _ in 0..5 {
    wait(4s)
    expect not has_ants(tab, 170, 300) and not has_ants(tab, 170, 400)
  }
}
