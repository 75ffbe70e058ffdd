import test_tabs { BrowserTab, css, wait }

import ./maker { edit_ring, kept }
import ./onlooker {
  copied_round, figure, goals_met, has_scent, level_stars, picture_color, scores, shows_hint,
}
import ./player { drag, draw_exit, draw_slip, pause_at_start, run_to_end }
import ./rules/fixtures { exit, played, slip }
import ./rules/levels { levels }
import ./rules/stroke { Dab }
import ./visitor { open_game }

with test_tabs

fn linked_dabs(tab: BrowserTab) -> List<Dab> {
  tab.click("Copy link")
  copied_round(tab).dabs
}

// Whether the round's picture has a stroke that begins at a place.
fn is_pictured(tab: BrowserTab, x: Int, y: Int) -> Bool {
  wait(200ms)
  tint = picture_color(tab, x, y)
  (tint.r, tint.g, tint.b) == (95, 224, 208)
}

// The page doesn't show a round's last tick, so rules/play.tests has those for the next few tests.
test "with its only stroke taken back, a round stays paused, and then waits for a first stroke" {
  set_time_limit(120s)
  tab = open_game()
  pause_at_start(tab)
  expect tab.is_disabled("Take back")
  draw_slip(tab)
  expect figure(tab, "drops") == 2 and has_scent(tab, 25, 15)
  tab.click("Take back")
  expect figure(tab, "drops") == 3 and not has_scent(tab, 25, 15) and tab.is_disabled("Take back")
  expect tab.attribute("Pause", "aria-pressed") == "true"
  tab.click("Pause")
  wait(2s)
  expect figure(tab, "time") == 45
  draw_exit(tab)
  run_to_end(tab)
  expect scores(tab) == ["150", "0", "2", "29 s"] and goals_met(tab) == 3
  expect linked_dabs(tab) == played(levels[0], [exit], tick: 60).dabs
}

test "a stroke that's taken back earns the third star, and Z leaves the results and replay alone" {
  set_time_limit(120s)
  tab = open_game()
  pause_at_start(tab)
  draw_exit(tab)
  draw_slip(tab)
  drag(tab, [(900, 690), (930, 690)])
  expect figure(tab, "drops") == 0
  tab.press("z")
  expect figure(tab, "drops") == 1 and has_scent(tab, 25, 15)
  tab.click("Pause")
  run_to_end(tab)
  tab.press("z")
  expect scores(tab) == ["150", "0", "1", "29 s"] and goals_met(tab) == 3
  expect is_pictured(tab, 318, 301) and is_pictured(tab, 15, 15) and not is_pictured(tab, 900, 690)

  tab.click("Watch replay")
  wait(1s)
  tab.press("z")
  expect figure(tab, "drops") == 1 and tab.is_disabled("Take back")
  run_to_end(tab)
  expect scores(tab) == ["150", "0", "1", "29 s"]
  expect linked_dabs(tab) == played(levels[0], [exit, slip]).dabs
}

test "a slip that's taken back in a running round isn't in its link, even if ants followed it" {
  set_time_limit(120s)
  tab = open_game()
  pause_at_start(tab)
  draw_exit(tab)
  tab.click("Pause")
  wait(2s)
  if each(false, true) { drag(tab, [(318, 301), (378, 241)]) } else { draw_slip(tab) }
  wait(1s)
  tab.click("Take back")
  expect scores(tab) == ["0", "150", "2", "42 s"]
  run_to_end(tab)
  expect scores(tab) == ["150", "0", "2", "29 s"] and goals_met(tab) == 3
  expect linked_dabs(tab) == played(levels[0], [exit]).dabs
}

test "a stroke that's taken back isn't in a made level's solution or its hint" {
  set_time_limit(120s)
  tab = edit_ring()
  tab.type("Drops", "1")
  tab.click("Play")
  pause_at_start(tab)
  draw_slip(tab)
  tab.click("Take back")
  draw_exit(tab)
  tab.click("Pause")
  run_to_end(tab)
  expect scores(tab) == ["150", "0", "0", "29 s"] and goals_met(tab) == 2
  expect kept(tab)[0].solution == played(levels[0], [exit]).dabs
  tab.click("Try again")
  tab.click("Hint")
  expect shows_hint(tab) and not shows_hint(tab, x: 15, y: 15)
}

test "a round that's won by taking a slip back is recorded" {
  set_time_limit(120s)
  tab = open_game()
  pause_at_start(tab)
  draw_exit(tab)
  tab.click("Pause")
  wait(2s)
  drag(tab, [(318, 301), (378, 241)])
  wait(18s)
  expect figure(tab, "marching") > 0
  tab.click("Take back")
  expect scores(tab) == ["150", "0", "2", "29 s"] and goals_met(tab) == 3
  expect level_stars(tab) == [3, 0, 0, 0, 0, 0, 0, 0]
}

test "a mill is set up again if its only stroke is taken back after 45 seconds" {
  set_time_limit(120s)
  tab = open_game()
  tab.click("Fast")
  wait(10s)
  draw_slip(tab)
  wait(2s)
  tab.click("Take back")
  expect scores(tab) == ["0", "150", "3", "45 s"] and tab.count(css("h2")) == 0
  expect tab.attribute("Fast", "aria-pressed") == "true"
  draw_exit(tab)
  wait(6s)
  expect tab.texts(css("h2")) == ["All 150 ants are home!"]
}
