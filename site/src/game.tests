import test_tabs { BrowserTab, css, wait }

import ./maker { edit_ring, kept, link_to, only_row }
import ./onlooker {
  color, copied_round, figure, goals_met, has_ants, has_scent, level_stars, picture_color,
  scenery_color, scores, shows_hint,
}
import ./player { drag, draw_exit, draw_slip, pause_at_start, play_stroke, run_to_end }
import ./rules/fixtures { exit, played, ring_copy, slip, won_ring }
import ./rules/geometry { point }
import ./rules/layout { Layout }
import ./rules/levels { levels }
import ./rules/made { Made }
import ./visitor { click_all, keep_elsewhere, open_game, open_in }

with test_tabs

// This nest is so near the ring that every ant is home by tick 1246, with no stroke at all.
fn doorstep() -> Made {
  var level = Made { name: "Doorstep", layout: Layout { ..ring_copy(), nest: point(489, 400) } }
  level.record(played(level.level(), [slip], tick: 1300))
  level
}

test "a round whose ants are all home before its first stroke ends with that stroke, and counts" {
  set_time_limit(120s)
  tab = open_in("friend", link_to(doorstep()))
  wait(42s)
  expect scores(tab) == ["150", "0", "3", "45 s"]
  drag(tab, [(600, 420), (700, 420)])
  expect tab.texts(css("h2")) == ["All 150 ants are home!"] and kept(tab)[0].best.stars == 3
  tab.click("Watch replay")
  run_to_end(tab)
  expect scores(tab) == ["150", "0", "2", "45 s"]
}

test "ants that got home before a mill was set up again don't come back as ghosts" {
  set_time_limit(120s)
  tab = open_in("friend", link_to(doorstep()))
  wait(45s)
  expect scores(tab)[..2] == ["0", "150"]
  for _ in 0..5 {
    wait(4s)
    expect not has_ants(tab, 170, 300) and not has_ants(tab, 170, 400)
  }
}

fn linked_dabs(tab: BrowserTab) -> List<Dab> {
  tab.click("Copy link")
  copied_round(tab).dabs
}

// Whether the round's picture has a stroke that begins at a place.
fn is_pictured(tab: BrowserTab, x: Int, y: Int) -> Bool {
  wait(200ms)
  tint = picture_color(tab, x, y)
  (tint.r, tint.g, tint.b) == (95, 224, 208)
}

// The page doesn't show a round's last tick, so rules/play.tests has those for the next few tests.
test "with its only stroke taken back, a round stays paused, and then waits for a first stroke" {
  set_time_limit(120s)
  tab = open_game()
  pause_at_start(tab)
  expect tab.is_disabled("Take back")
  draw_slip(tab)
  expect figure(tab, "drops") == 2 and has_scent(tab, 25, 15)
  tab.click("Take back")
  expect figure(tab, "drops") == 3 and not has_scent(tab, 25, 15) and tab.is_disabled("Take back")
  expect tab.attribute("Pause", "aria-pressed") == "true"
  tab.click("Pause")
  wait(2s)
  expect figure(tab, "time") == 45
  draw_exit(tab)
  run_to_end(tab)
  expect scores(tab) == ["150", "0", "2", "29 s"] and goals_met(tab) == 3
  expect linked_dabs(tab) == played(levels[0], [exit], tick: 60).dabs
}

test "a stroke that's taken back earns the third star, and Z leaves the results and replay alone" {
  set_time_limit(120s)
  tab = open_game()
  pause_at_start(tab)
  draw_exit(tab)
  draw_slip(tab)
  drag(tab, [(900, 690), (930, 690)])
  expect figure(tab, "drops") == 0
  tab.press("z")
  expect figure(tab, "drops") == 1 and has_scent(tab, 25, 15)
  tab.click("Pause")
  run_to_end(tab)
  tab.press("z")
  expect scores(tab) == ["150", "0", "1", "29 s"] and goals_met(tab) == 3
  expect is_pictured(tab, 318, 301) and is_pictured(tab, 15, 15) and not is_pictured(tab, 900, 690)

  tab.click("Watch replay")
  wait(1s)
  tab.press("z")
  expect figure(tab, "drops") == 1 and tab.is_disabled("Take back")
  run_to_end(tab)
  expect scores(tab) == ["150", "0", "1", "29 s"]
  expect linked_dabs(tab) == played(levels[0], [exit, slip]).dabs
}

test "a slip that's taken back in a running round isn't in its link, even if ants followed it" {
  set_time_limit(120s)
  tab = open_game()
  pause_at_start(tab)
  draw_exit(tab)
  tab.click("Pause")
  wait(2s)
  if each(false, true) { drag(tab, [(318, 301), (378, 241)]) } else { draw_slip(tab) }
  wait(1s)
  tab.click("Take back")
  expect scores(tab) == ["0", "150", "2", "42 s"]
  run_to_end(tab)
  expect scores(tab) == ["150", "0", "2", "29 s"] and goals_met(tab) == 3
  expect linked_dabs(tab) == played(levels[0], [exit]).dabs
}

test "a stroke that's taken back isn't in a made level's solution or its hint" {
  set_time_limit(120s)
  tab = edit_ring()
  tab.type("Drops", "1")
  tab.click("Play")
  pause_at_start(tab)
  draw_slip(tab)
  tab.click("Take back")
  draw_exit(tab)
  tab.click("Pause")
  run_to_end(tab)
  expect scores(tab) == ["150", "0", "0", "29 s"] and goals_met(tab) == 2
  expect kept(tab)[0].solution == played(levels[0], [exit]).dabs
  tab.click("Try again")
  tab.click("Hint")
  expect shows_hint(tab) and not shows_hint(tab, x: 15, y: 15)
}

test "a z in a level's name is just a letter" {
  tab = open_game()
  draw_slip(tab)
  tab.click("My levels")
  tab.click("Copy this level")
  tab.type("Name", "Ring")
  tab.press_in("Name", "z")
  expect tab.value("Name") == "Ringz" and kept(tab)[0].name == "Ringz"
}

test "a round that's won by taking a slip back is recorded" {
  set_time_limit(120s)
  tab = open_game()
  pause_at_start(tab)
  draw_exit(tab)
  tab.click("Pause")
  wait(2s)
  drag(tab, [(318, 301), (378, 241)])
  wait(18s)
  expect figure(tab, "marching") > 0
  tab.click("Take back")
  expect scores(tab) == ["150", "0", "2", "29 s"] and goals_met(tab) == 3
  expect level_stars(tab) == [3, 0, 0, 0, 0, 0, 0, 0]
}

test "a mill is set up again if its only stroke is taken back after 45 seconds" {
  set_time_limit(120s)
  tab = open_game()
  tab.click("Fast")
  wait(10s)
  draw_slip(tab)
  wait(2s)
  tab.click("Take back")
  expect scores(tab) == ["0", "150", "3", "45 s"] and tab.count(css("h2")) == 0
  expect tab.attribute("Fast", "aria-pressed") == "true"
  draw_exit(tab)
  wait(6s)
  expect tab.texts(css("h2")) == ["All 150 ants are home!"]
}

const delete_a_new_level: List<Str> = [
  "My levels", "New level", "My levels", "Delete My level", "Delete", "Close",
]

test "a level that comes back from behind a deleted one has its edits, and a win on it is kept" {
  set_time_limit(120s)
  tab = edit_ring()
  click_all(tab, ["Play", "Edit"])
  tab.type("Drops", "2")
  click_all(tab, delete_a_new_level)
  expect scores(tab) == ["0", "150", "2", "45 s"]
  play_stroke(tab)
  expect figure(tab, "home") == 150 and only_row(tab) == ("Won · best 150 home", 3)
}

test "a level that comes back and can't be played is in the editor, with its fault marked" {
  tab = edit_ring()
  click_all(tab, ["Play", "Edit"])
  drag(tab, [(690, 250), (330, 300)])
  click_all(tab, delete_a_new_level)
  wait(200ms)
  expect tab.texts(css("#level")) == ["Editing The Ring"] and tab.is_disabled("Play")
  tint = color(tab, 330, 512)
  expect tint.r > tint.g + 100 and tab.count(css(".advice.alarm")) == 1
}

test "a round waits behind the editor, and goes on from where it was" {
  set_time_limit(120s)
  tab = open_game()
  pause_at_start(tab)
  draw_exit(tab)
  tab.click("Pause")
  wait(10s)
  expect scores(tab) == ["71", "79", "2", "35 s"]
  click_all(tab, ["My levels", "New level"])
  wait(60s)
  click_all(tab, ["My levels", "Delete My level", "Delete", "Close"])
  expect tab.texts(css("#level")) == ["Level 1 The Ring"]
    and scores(tab) == ["71", "79", "2", "35 s"]
  run_to_end(tab)
  expect scores(tab) == ["150", "0", "2", "29 s"] and level_stars(tab)[0] == 3
}

test "a made level's round waits behind the editor too, unless the level has been renamed" {
  tab = edit_ring()
  tab.click("Play")
  draw_slip(tab)
  tab.click("Edit")
  (name, drops) = each(("The Ring", 2), ("Renamed", 3))
  tab.type("Name", name)
  click_all(tab, delete_a_new_level)
  expect tab.texts(css("#level")) == [name] and figure(tab, "drops") == drops
}

// Each way for the level that's open to come on screen, or to start afresh.
type Start =
  | restart
  | try_again
  | after_replay
  | from_list
  | deleted_here
  | deleted_elsewhere
  | left_alone
  | taken_back_late

fn lead_up_to(tab: BrowserTab, way: Start) {
  match way {
    :restart | :from_list => draw_slip(tab)
    :try_again => {
      draw_exit(tab)
      run_to_end(tab)
    }
    :after_replay => tab.click("Watch solution")
    :deleted_here | :deleted_elsewhere => click_all(tab, ["My levels", "New level"])
    :left_alone | :taken_back_late => {
      tab.click("Fast")
      wait(10s)
    }
  }

  if way == :taken_back_late { draw_slip(tab) }
}

fn start_by(tab: BrowserTab, way: Start) {
  match way {
    :restart | :after_replay => tab.click("Restart")
    :try_again => tab.click("Try again")
    :from_list => click_all(tab, ["My levels", "Play Changed"])
    :deleted_here => click_all(tab, ["My levels", "Delete My level", "Delete", "Close"])
    :deleted_elsewhere => click_all(open_game(), ["My levels", "Delete My level", "Delete"])
    :left_alone => wait(2s)
    :taken_back_late => {
      wait(2s)
      tab.click("Take back")
    }
  }

  wait(200ms)
}

test "however a level comes on screen or starts afresh, it's as it now stands" {
  set_time_limit(120s)
  way = each(Start.all)
  tab = open_in("tab", "/", levels: [won_ring()])
  click_all(tab, ["My levels", "Play The Ring"])
  lead_up_to(tab, way)
  can_play = way == :from_list or each(true, false)
  nest = if can_play { point(700, 250) } else { point(330, 300) }
  layout = Layout { ..ring_copy(), nest, puddles: [], drops: 5, seconds: 60 }
  keep_elsewhere(tab, 0, Made { name: "Changed", layout })
  start_by(tab, way)

  if can_play {
    expect tab.texts(css("#level")) == ["Changed"] and scores(tab) == ["0", "150", "5", "60 s"]
  } else {
    expect tab.texts(css("#level")) == ["Editing Changed"] and tab.is_disabled("Play")
  }

  where_the_puddle_was = scenery_color(tab, 150, 635)
  expect where_the_puddle_was.b < where_the_puddle_was.r
}
