import test_tabs { BrowserTab, css, wait }

import ./maker { kept, link_to }
import ./onlooker { level_stars, listed_names, listed_stars }
import ./player { drag, draw_exit, play_stroke, run_to_end }
import ./rules/fixtures { ring_copy, won_ring }
import ./visitor { Format, click_all, keep_elsewhere, open_game, open_in }

with test_tabs

test "stars outlast a reload and a worse round, and the page opens at the next level to win" {
  set_time_limit(120s)
  tab = open_game()
  expect level_stars(tab).sum() == 0
  draw_exit(tab)
  wait(20s)
  expect level_stars(tab)[0] == 3 and level_stars(tab).sum() == 3

  tab.reload()
  expect tab.texts(css("#level")) == ["Level 2 Round the Root"]
  tab.click("Level 1, The Ring")
  drag(tab, [(600, 420), (700, 420)])
  wait(46s)
  expect tab.texts(css("#summary")) == ["Time ran out with 150 still marching. Your best is 150."]
  expect level_stars(tab)[0] == 3
}

// Opens the second level, and draws the strokes that win it.
fn draw_round_the_root(tab: BrowserTab) {
  tab.click("Level 2, Round the Root")
  drag(tab, [(215, 499), (415, 530)])
  drag(tab, [(450, 533), (520, 525), (580, 495), (625, 447)])
}

test "stars go to the level that was played" {
  set_time_limit(120s)
  tab = open_game()
  draw_round_the_root(tab)
  tab.click("Fast")
  wait(11s)
  expect level_stars(tab) == [0, 3, 0, 0, 0, 0, 0, 0]
}

test "saved progress that makes no sense is set aside" {
  tab = open_game()
  tab.store(:local, "ant-mill.progress", `{"bests":{"The Ring":{"stars":2,"home":140}}}`)
  expect level_stars(tab).sum() == 2
  tab.store(:local, "ant-mill.progress", `{"bests":{"The Ring":{"stars":9,"home":140}}}`)
  tab.reload()
  expect level_stars(tab).sum() == 0 and tab.texts(css("#level")) == ["Level 1 The Ring"]
}

test "stars that were saved before there were made levels stay with the eight, and not with a copy" {
  tab = open_game()
  earlier = `{"bests":{"The Ring":{"stars":2,"home":140}}}`
  tab.store(:local, "ant-mill.progress", earlier)
  tab.click("My levels")
  tab.click("Copy this level")
  expect level_stars(tab).sum() == 2 and kept(tab)[0].best.stars == 0
  tab.click("My levels")
  tab.click("Delete The Ring")
  tab.click("Delete")
  expect tab.stored(:local, "ant-mill.progress") == earlier
}

test "an earlier version's stars are joined by new ones, and the page opens at the first gap" {
  set_time_limit(120s)
  tab = open_game()
  earlier = `{"bests":{"The Ring":{"stars":2,"home":140},"Rain Pools":{"stars":1,"home":80}}}`
  tab.store(:local, "ant-mill.progress", earlier)
  play_stroke(tab)
  tab.reload()
  expect level_stars(tab) == [3, 0, 1, 0, 0, 0, 0, 0]
  expect tab.texts(css("#level")) == ["Level 2 Round the Root"]
}

test "a level that can't be read is left out, and neither an Add nor a Delete touches its text" {
  tab = open_game()
  for name in ["A", "B", "C"] {
    click_all(tab, ["My levels", "New level"])
    tab.type("Name", name)
  }

  key = tab.stored_keys(:local).first_where(it => tab.stored(:local, it)?.contains(`"B"`) == true)
    else panic("B wasn't saved")
  whole = tab.stored(:local, key) else panic("B has no text")
  damaged = "{whole.first_bytes(whole.size - 40)}"
  tab.store(:local, key, damaged)
  tab.reload()
  tab.click("My levels")
  expect listed_names(tab) == ["A", "C"]
  click_all(tab, ["New level", "My levels", "Delete A", "Delete"])
  expect listed_names(tab) == ["C", "My level"] and tab.stored(:local, key) == damaged
}

fn old_levels(count: Int) -> List<Made> {
  List.filled_by(count, i => Made { name: "Old {i}", layout: ring_copy() })
}

test "an earlier version's levels keep their order, and their edits and deletions last" {
  tab = open_in("maker", link_to(won_ring()), levels: old_levels(3), format: :earlier)
  click_all(tab, ["My levels", "Delete Old 0", "Delete", "Edit Old 1"])
  tab.type("Name", "Renamed")
  tab.reload()
  tab.click("My levels")
  expect listed_names(tab) == ["Renamed", "Old 2", "The Ring"]
  expect not storage_of(tab).values().any(text => text?.contains("Old 0") == true)
}

test "a tab says so if another took the last place first, and its level doesn't come up later" {
  tab = open_in("maker", "/", levels: old_levels(19), format: each(Format.all))
  message = if each(false, true) {
    tab.visit(link_to(won_ring()))
    "My levels is full, so this level isn't kept."
  } else {
    click_all(tab, ["My levels", "New level"])
    "There's no room for another level."
  }

  expect not tab.has_text(css("body"), message)
  first = Made { name: "First", layout: ring_copy() }
  keep_elsewhere(tab, 19, first)
  expect tab.has_text(css("body"), message)
  click_all(tab, ["My levels", "Delete Old 0", "Delete"])
  expect kept(tab) == old_levels(19)[1..] + [first] and tab.count(css(".about")) == 19
}

test "if another tab kept the same link first, a win goes to that level, and one Delete does" {
  set_time_limit(120s)
  tab = open_in("friend", link_to(won_ring()))
  keep_elsewhere(tab, 0, kept(tab)[0])
  play_stroke(tab)
  expect tab.count(css(".made-bar p")) == 0
  tab.click("My levels")
  expect holdings(tab).rows == [("The Ring", 3)]
  click_all(tab, ["Delete The Ring", "Delete"])
  expect kept(tab) == []
}

test "a level that the browser has no room for is said to be unsaved, until a later save works" {
  message = "Your changes couldn't be saved on this device."
  tab = open_game()
  tab.set_storage_full(true)
  tab.visit(link_to(won_ring()))
  wait(20s)
  expect tab.is_visible(message) and kept(tab) == []
  tab.set_storage_full(false)
  click_all(tab, ["My levels", "New level"])
  wait(1s)
  expect not tab.is_visible(message) and kept(tab).map(it => it.name) == ["The Ring", "My level"]
}

// Each way to save something. No two are about the same level, except that one link comes twice.
type Deed =
  | win_first
  | win_second
  | win
  | rename
  | make
  | receive
  | receive_too
  | other
  | delete
  | delete_other

fn carry_out(tab: BrowserTab, deed: Deed) {
  match deed {
    :win_first => play_stroke(tab)
    :win_second => {
      draw_round_the_root(tab)
      run_to_end(tab)
    }
    :win => {
      click_all(tab, ["My levels", "Play Old 0"])
      play_stroke(tab)
    }
    :rename => {
      click_all(tab, ["My levels", "Edit Old 1"])
      tab.type("Name", "Renamed")
    }
    :make => click_all(tab, ["My levels", "New level"])
    :receive | :receive_too => tab.visit(link_to(Made { ..won_ring(), name: "One" }))
    :other => tab.visit(link_to(Made { ..won_ring(), name: "Two" }))
    :delete => click_all(tab, ["My levels", "Delete Old 2", "Delete"])
    :delete_other => click_all(tab, ["My levels", "Delete Old 3", "Delete"])
  }

  wait(400ms)
}

// The eight levels' stars, and each row of "My levels" with its stars.
data Holdings { stars: List<Int>, rows: List<(Text, Int)> }

fn holdings(tab: BrowserTab) -> Holdings {
  (names, stars) = (listed_names(tab), listed_stars(tab))
  rows = List.filled_by(names.size, i => (copy names[i], stars[i]))
  Holdings { stars: level_stars(tab), rows }
}

// What a deed does when it has the browser to itself.
fn Holdings.apply(edit self, deed: Deed) {
  match deed {
    :win_first => @stars[0] = 3
    :win_second => @stars[1] = 3
    :win => @rows[0].1 = 3
    :rename => @rows[1].0 = "Renamed"
    :make => @add("My level")
    :receive | :receive_too => @add("One")
    :other => @add("Two")
    :delete => @rows.retain(row => row.0 != "Old 2")
    :delete_other => @rows.retain(row => row.0 != "Old 3")
  }
}

fn Holdings.add(edit self, name: Text) {
  if @rows.size < 20 and not @rows.has((name, 0)) { @rows.push((copy name, 0)) }
}

fn storage_of(tab: BrowserTab) -> Map<Text, Text?> {
  Map.of(tab.stored_keys(:local), key => (copy key, tab.stored(:local, key)))
}

// The keys that a deed writes or removes. It's done in a browser of its own, so it sees no other.
fn writes_of(deed: Deed, levels: [Made], format: Format) -> Map<Text, Text?> {
  tab = open_in("{deed.name} with {levels.size}", "/", levels: levels, format: format)
  before = storage_of(tab)
  carry_out(tab, deed)
  var writes = storage_of(tab)
  for key, _ in before { writes[key] = tab.stored(:local, key) }
  writes.retain((key, text) => before.get(key) != some(text))
  tab.close()
  writes
}

fn expect_turns_taken(levels: [Made], format: Format) {
  writes = Deed.all.map(deed => writes_of(deed, levels, format))
  tab = open_in("both", "/", levels: levels, format: format)
  tab.click("My levels")
  (stored, start) = (storage_of(tab), holdings(tab))
  for later in 0..writes.size {
    for earlier in 0..later {
      var expected = copy start
      for i in [earlier, later] { expected.apply(Deed.all[i]) }

      // Either tab's writes may be the last to land.
      for order in [[earlier, later], [later, earlier]] {
        for i in order {
          for key, text in writes[i] { tab.store(:local, key, text) }
        }

        expect holdings(tab) == expected
        for key in writes[earlier].keys() + writes[later].keys() {
          tab.store(:local, key, stored.get(key) else none)
        }
      }
    }
  }
}

test "whatever two tabs save without seeing each other, it's as if they had taken turns" {
  set_time_limit(300s)
  expect_turns_taken(old_levels(each(4, 19)), :today)
}

test "two tabs also save as if by turns when an earlier version saved the levels" {
  set_time_limit(300s)
  expect_turns_taken(old_levels(each(4, 19)), :earlier)
}
