import test_tabs { BrowserTab, css }

import ../maker { edit_ring, kept, link_to }
import ../onlooker { copied_link, goals_met, level_stars, listed_stars, scores, shows_hint }
import ../player { draw_exit, play_stroke, run_to_end }
import ../rules/fixtures { ring_copy, won_ring }
import ../visitor { click_all, keep_elsewhere, open_game, open_in }

with test_tabs

const how_to_win = "To get a hint and a link, play this level and get nine in ten home."

fn has_link(tab: BrowserTab) -> Bool {
  expect tab.is_visible(how_to_win) != tab.is_visible("Copy level link")
  tab.is_visible("Copy level link")
}

test "a copy has a hint and a link once it's won, and earns its original nothing" {
  set_time_limit(120s)
  tab = edit_ring()
  tab.click("Play")
  tab.press("h")
  expect not has_link(tab) and not shows_hint(tab) and tab.is_disabled("Hint")
  play_stroke(tab)
  expect goals_met(tab) == 3 and kept(tab) == [won_ring()]
  expect level_stars(tab).sum() == 0 and not tab.is_visible("Next level")
  tab.click("Copy level link")
  expect copied_link(tab).ends_with(link_to(won_ring()))
  tab.click("Try again")
  tab.click("Hint")
  expect shows_hint(tab)
}

test "any edit but the name takes away the link, the hint and the stars, until it's undone" {
  set_time_limit(120s)
  tab = open_in("maker", "/", levels: [won_ring()])
  tab.click("My levels")
  tab.click("Edit The Ring")
  tab.type("Name", "For Philip")
  expect has_link(tab)
  tab.type("Drops", "1")
  expect not has_link(tab) and kept(tab)[0].best.stars == 0
  tab.click("Play")
  expect tab.is_disabled("Hint") and scores(tab) == ["0", "150", "1", "45 s"]
  tab.click("Edit")
  tab.click("Undo")
  expect has_link(tab) and kept(tab) == [Made { ..won_ring(), name: "For Philip" }]

  tab.type("Drops", "1")
  tab.type("Name", "One drop")
  tab.click("Play")
  play_stroke(tab)
  expect has_link(tab) and goals_met(tab) == 2 and scores(tab)[0] == "150"

  // Undoing a name that was typed before the win doesn't undo the win.
  tab.click("Edit")
  tab.click("Undo")
  expect has_link(tab) and tab.value("Name") == "For Philip" and kept(tab)[0].best.stars == 2
}

const question = "Undo this edit, and lose your win?"

test "Undo asks before it takes away a win, and not before it brings one back" {
  set_time_limit(120s)
  tab = edit_ring()
  tab.type("Drops", "2")
  tab.click("Play")
  play_stroke(tab)
  won = kept(tab)
  click_all(tab, ["Edit", "Undo"])
  expect tab.is_visible(question) and kept(tab) == won
  expect tab.has_text(css("dialog"), "The level's solution, stars and link go")
  tab.click("Cancel")
  expect kept(tab) == won and won[0].best.stars == 3 and has_link(tab) and tab.value("Drops") == "2"

  tab.type("Drops", "1")
  tab.click("Undo")
  expect not tab.is_visible(question) and kept(tab) == won and has_link(tab)
  click_all(tab, ["Undo", "Undo anyway"])
  expect kept(tab) == [Made { name: "The Ring", layout: ring_copy() }] and not has_link(tab)
}

test "Undo says when an earlier win comes back, and that one's link is the same as it was" {
  set_time_limit(120s)
  tab = edit_ring()
  tab.click("Play")
  play_stroke(tab)
  tab.click("Copy level link")
  first_link = copied_link(tab)
  expect goals_met(tab) == 3
  tab.click("Edit")
  tab.type("Drops", "1")
  tab.click("Play")
  play_stroke(tab)
  tab.click("Copy level link")
  expect goals_met(tab) == 2 and copied_link(tab) != first_link

  click_all(tab, ["Edit", "Undo"])
  expect tab.texts(css("dialog p"))[0].ends_with("It gets back those that it had before the edit.")
  click_all(tab, ["Undo anyway", "Copy level link", "My levels"])
  expect kept(tab)[0].layout.drops == 3
    and listed_stars(tab) == [3]
    and copied_link(tab) == first_link
}

test "Undo doesn't erase a name or an edit from another tab, even one made while it was asking" {
  tab = open_in("maker", "/", levels: [won_ring()])
  click_all(tab, ["My levels", "Edit The Ring"])
  tab.type("Drops", "2")
  won = Made { ..won_ring(), layout: kept(tab)[0].layout }
  keep_elsewhere(tab, 0, won)
  tab.click("Undo")
  theirs = each(Made { name: "The Ring", layout: plain_field }, Made { ..won, name: "Theirs" })
  keep_elsewhere(tab, 0, theirs)
  tab.click("Undo anyway")
  expect kept(tab) == [theirs] and tab.is_disabled("Undo")
}

// What can happen to a level while it's in the editor.
type Step =
  | set_drops
  | rename
  | win_elsewhere
  | lose_elsewhere
  | rename_elsewhere
  | edit_elsewhere
  | undo

// The level as it should be, and the versions that Undo goes back through.
data Model { level: Made, earlier: List<Made> = [] }

fn Model.carry_out(edit self, tab: BrowserTab, step: Step) {
  match step {
    :set_drops => {
      @earlier.push(copy @level)
      drops = @level.layout.drops % 6 + 1
      @level = Made { name: @level.name, layout: Layout { ..@level.layout, drops } }
      tab.type("Drops", "{drops}")
    }
    :rename => {
      @earlier.push(copy @level)
      @level.name = "{@level.name}!"
      tab.type("Name", @level.name)
      tab.focus("Drops")
    }
    :win_elsewhere | :lose_elsewhere => {
      if step == :win_elsewhere { @level.solution = won_ring().solution }
      @level.best.home = max(@level.best.home, if step == :win_elsewhere { 150 } else { 8 })
      keep_elsewhere(tab, 0, @level)
    }
    :rename_elsewhere => @replace(tab, Made { ..@level, name: "{@level.name}?" })
    :edit_elsewhere => {
      layout = Layout { ..@level.layout, seconds: @level.layout.seconds + 1 }
      @replace(tab, Made { name: @level.name, layout })
    }
    :undo => @undo(tab)
  }

  expect kept(tab) == [@level]
}

// Once another tab has edited the level, there's nothing that Undo could safely go back to.
fn Model.replace(edit self, tab: BrowserTab, level: Made) {
  self = Model { level }
  keep_elsewhere(tab, 0, level)
}

fn Model.undo(edit self, tab: BrowserTab) {
  version = @earlier.pop() else return
  tab.click("Undo")
  if version.layout == @level.layout {
    @level.name = version.name
  } else {
    if @level.is_won() {
      expect tab.is_visible(question)
      tab.click("Cancel")
      expect kept(tab) == [@level]
      click_all(tab, ["Undo", "Undo anyway"])
    }

    @level = version
  }

  expect not tab.is_visible(question)
}

test "after any two steps, Undo asks just when a win would go, and declining changes nothing" {
  set_time_limit(120s)
  var model = Model { level: won_ring() }
  tab = open_in("maker", "/", levels: [model.level])
  click_all(tab, ["My levels", "Edit The Ring"])
  first = each(Step.all)
  for second in Step.all {
    for step in [Step.set_drops, first, second] { model.carry_out(tab, step) }
    while not model.earlier.is_empty() { model.carry_out(tab, :undo) }
    expect tab.is_disabled("Undo")
  }
}

test "a name that's empty or too long isn't taken" {
  tab = edit_ring()
  for name in ["", "   ", "a".repeat(31)] {
    tab.type("Name", name)
    expect tab.is_visible("A name has 1 to 30 characters.") and kept(tab)[0].name == "The Ring"
  }

  tab.focus("Drops")
  expect tab.value("Name") == "The Ring" and tab.is_disabled("Undo")
}

test "Undo takes back 25 edits in turn, and each level has its own" {
  set_time_limit(120s)
  tab = edit_ring()
  for seconds in 46..=70 { tab.type("Seconds", "{seconds}") }
  tab.click("My levels")
  tab.click("New level")
  expect tab.is_disabled("Undo")
  tab.click("My levels")
  tab.click("Edit The Ring")
  for seconds in reverse 45..70 {
    tab.click("Undo")
    expect tab.value("Seconds") == "{seconds}"
  }

  expect tab.is_disabled("Undo") and kept(tab).map(it => it.layout) == [ring_copy(), plain_field]
}

test "editing a received level makes a copy, which has to be won again" {
  tab = open_in("friend", link_to(won_ring()))
  received = kept(tab)[0]
  tab.click("Edit a copy")
  expect not has_link(tab) and not tab.address().contains("level")
  tab.type("Drops", "5")
  expect kept(tab)
    == [received, Made { name: "The Ring", layout: Layout { ..ring_copy(), drops: 5 } }]
}

test "two tabs can edit one level, and neither undoes or wins what the other has changed" {
  set_time_limit(120s)
  (first, second) = (edit_ring(), open_game())
  first.type("Drops", "4")
  second.click("My levels")
  second.click("Edit The Ring")
  second.type("Seconds", "60")
  expect first.value("Seconds") == "60" and first.is_disabled("Undo")

  first.click("Play")
  draw_exit(first)
  second.type("Drops", "5")
  run_to_end(first)
  expect scores(first)[0] == "150"
  expect kept(first)
    == [Made { name: "The Ring", layout: Layout { ..ring_copy(), drops: 5, seconds: 60 } }]

  first.click("My levels")
  first.click("Delete The Ring")
  first.click("Delete")
  expect second.texts(css("#level")) == ["Level 1 The Ring"]
}

test "a level can still be made, won and sent when the browser has no room to save it" {
  set_time_limit(120s)
  tab = open_game()
  tab.set_storage_full(true)
  tab.click("My levels")
  tab.click("Copy this level")
  tab.type("Drops", "1")
  tab.click("Play")
  play_stroke(tab)
  expect scores(tab)[..3] == ["150", "0", "0"] and has_link(tab) and kept(tab) == []
}
