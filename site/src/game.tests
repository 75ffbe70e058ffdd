import test_tabs { BrowserTab, css, wait }

import ./maker { edit_ring, kept, link_to, only_row }
import ./onlooker { color, figure, has_ants, level_stars, scenery_color, scores }
import ./player { drag, draw_exit, draw_slip, pause_at_start, play_stroke, run_to_end }
import ./rules/fixtures { played, ring_copy, slip, won_ring }
import ./rules/geometry { point }
import ./rules/layout { Layout }
import ./rules/made { Made }
import ./visitor { click_all, keep_elsewhere, open_game, open_in }

with test_tabs

// This nest is so near the ring that every ant is home by tick 1246, with no stroke at all.
fn doorstep() -> Made {
  var level = Made { name: "Doorstep", layout: Layout { ..ring_copy(), nest: point(489, 400) } }
  level.record(played(level.level(), [slip], tick: 1300))
  level
}

test "a round whose ants are all home before its first stroke ends with that stroke, and counts" {
  set_time_limit(120s)
  tab = open_in("friend", link_to(doorstep()))
  wait(42s)
  expect scores(tab) == ["150", "0", "3", "45 s"]
  drag(tab, [(600, 420), (700, 420)])
  expect tab.texts(css("h2")) == ["All 150 ants are home!"] and kept(tab)[0].best.stars == 3
  tab.click("Watch replay")
  run_to_end(tab)
  expect scores(tab) == ["150", "0", "2", "45 s"]
}

test "ants that got home before a mill was set up again don't come back as ghosts" {
  set_time_limit(120s)
  tab = open_in("friend", link_to(doorstep()))
  wait(45s)
  expect scores(tab)[..2] == ["0", "150"]
  for _ in 0..5 {
    wait(4s)
    expect not has_ants(tab, 170, 300) and not has_ants(tab, 170, 400)
  }
}

const delete_a_new_level: List<Str> = [
  "My levels", "New level", "My levels", "Delete My level", "Delete", "Close",
]

test "a level that comes back from behind a deleted one has its edits, and a win on it is kept" {
  set_time_limit(120s)
  tab = edit_ring()
  click_all(tab, ["Play", "Edit"])
  tab.type("Drops", "2")
  click_all(tab, delete_a_new_level)
  expect scores(tab) == ["0", "150", "2", "45 s"]
  play_stroke(tab)
  expect figure(tab, "home") == 150 and only_row(tab) == ("Won · best 150 home", 3)
}

test "a level that comes back and can't be played is in the editor, with its fault marked" {
  tab = edit_ring()
  click_all(tab, ["Play", "Edit"])
  drag(tab, [(690, 250), (330, 300)])
  click_all(tab, delete_a_new_level)
  wait(200ms)
  expect tab.texts(css("#level")) == ["Editing The Ring"] and tab.is_disabled("Play")
  tint = color(tab, 330, 512)
  expect tint.r > tint.g + 100 and tab.count(css(".advice.alarm")) == 1
}

test "a round waits behind the editor, and goes on from where it was" {
  set_time_limit(120s)
  tab = open_game()
  pause_at_start(tab)
  draw_exit(tab)
  tab.click("Pause")
  wait(10s)
  expect scores(tab) == ["71", "79", "2", "35 s"]
  click_all(tab, ["My levels", "New level"])
  wait(60s)
  click_all(tab, ["My levels", "Delete My level", "Delete", "Close"])
  expect tab.texts(css("#level")) == ["Level 1 The Ring"]
    and scores(tab) == ["71", "79", "2", "35 s"]
  run_to_end(tab)
  expect scores(tab) == ["150", "0", "2", "29 s"] and level_stars(tab)[0] == 3
}

test "a made level's round waits behind the editor too, unless the level has been renamed" {
  tab = edit_ring()
  tab.click("Play")
  draw_slip(tab)
  tab.click("Edit")
  (name, drops) = each(("The Ring", 2), ("Renamed", 3))
  tab.type("Name", name)
  click_all(tab, delete_a_new_level)
  expect tab.texts(css("#level")) == [name] and figure(tab, "drops") == drops
}

// Each way for the level that's open to come on screen, or to start afresh.
type Start =
  | restart
  | try_again
  | after_replay
  | from_list
  | deleted_here
  | deleted_elsewhere
  | left_alone
  | taken_back_late

fn lead_up_to(tab: BrowserTab, way: Start) {
  match way {
    :restart | :from_list => draw_slip(tab)
    :try_again => {
      draw_exit(tab)
      run_to_end(tab)
    }
    :after_replay => tab.click("Watch solution")
    :deleted_here | :deleted_elsewhere => click_all(tab, ["My levels", "New level"])
    :left_alone | :taken_back_late => {
      tab.click("Fast")
      wait(10s)
    }
  }

  if way == :taken_back_late { draw_slip(tab) }
}

fn start_by(tab: BrowserTab, way: Start) {
  match way {
    :restart | :after_replay => tab.click("Restart")
    :try_again => tab.click("Try again")
    :from_list => click_all(tab, ["My levels", "Play Changed"])
    :deleted_here => click_all(tab, ["My levels", "Delete My level", "Delete", "Close"])
    :deleted_elsewhere => click_all(open_game(), ["My levels", "Delete My level", "Delete"])
    :left_alone => wait(2s)
    :taken_back_late => {
      wait(2s)
      tab.click("Take back")
    }
  }

  wait(200ms)
}

test "however a level comes on screen or starts afresh, it's as it now stands" {
  set_time_limit(120s)
  way = each(Start.all)
  tab = open_in("tab", "/", levels: [won_ring()])
  click_all(tab, ["My levels", "Play The Ring"])
  lead_up_to(tab, way)
  can_play = way == :from_list or each(true, false)
  nest = if can_play { point(700, 250) } else { point(330, 300) }
  layout = Layout { ..ring_copy(), nest, puddles: [], drops: 5, seconds: 60 }
  keep_elsewhere(tab, 0, Made { name: "Changed", layout })
  start_by(tab, way)

  if can_play {
    expect tab.texts(css("#level")) == ["Changed"] and scores(tab) == ["0", "150", "5", "60 s"]
  } else {
    expect tab.texts(css("#level")) == ["Editing Changed"] and tab.is_disabled("Play")
  }

  where_the_puddle_was = scenery_color(tab, 150, 635)
  expect where_the_puddle_was.b < where_the_puddle_was.r
}
