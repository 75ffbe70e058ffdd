import test_tabs { BrowserTab, css }

import ../maker { edit_ring, has_link, kept }
import ../onlooker { copied_link, goals_met, listed_stars }
import ../player { play_stroke }
import ../rules/fixtures { ring_copy, won_ring }
import ../rules/layout { Layout, plain_field }
import ../visitor { click_all, keep_elsewhere, open_in }

with test_tabs

const question = "Undo this edit, and lose your win?"

test "Undo asks before it takes away a win, and not before it brings one back" {
  set_time_limit(120s)
  tab = edit_ring()
  tab.type("Drops", "2")
  tab.click("Play")
  play_stroke(tab)
  won = kept(tab)
  click_all(tab, ["Edit", "Undo"])
  expect tab.is_visible(question) and kept(tab) == won
  expect tab.has_text(css("dialog"), "The level's solution, stars and link go")
  tab.click("Cancel")
  expect kept(tab) == won and won[0].best.stars == 3 and has_link(tab) and tab.value("Drops") == "2"

  tab.type("Drops", "1")
  tab.click("Undo")
  expect not tab.is_visible(question) and kept(tab) == won and has_link(tab)
  click_all(tab, ["Undo", "Undo anyway"])
  expect kept(tab) == [Made { name: "The Ring", layout: ring_copy() }] and not has_link(tab)
}

test "Undo says when an earlier win comes back, and that one's link is the same as it was" {
  set_time_limit(120s)
  tab = edit_ring()
  tab.click("Play")
  play_stroke(tab)
  tab.click("Copy level link")
  first_link = copied_link(tab)
  expect goals_met(tab) == 3
  tab.click("Edit")
  tab.type("Drops", "1")
  tab.click("Play")
  play_stroke(tab)
  tab.click("Copy level link")
  expect goals_met(tab) == 2 and copied_link(tab) != first_link

  click_all(tab, ["Edit", "Undo"])
  expect tab.texts(css("dialog p"))[0].ends_with("It gets back those that it had before the edit.")
  click_all(tab, ["Undo anyway", "Copy level link", "My levels"])
  expect kept(tab)[0].layout.drops == 3
    and listed_stars(tab) == [3]
    and copied_link(tab) == first_link
}

test "Undo doesn't erase a name or an edit from another tab, even one made while it was asking" {
  tab = open_in("maker", "/", levels: [won_ring()])
  click_all(tab, ["My levels", "Edit The Ring"])
  tab.type("Drops", "2")
  won = Made { ..won_ring(), layout: kept(tab)[0].layout }
  keep_elsewhere(tab, 0, won)
  tab.click("Undo")
  theirs = each(Made { name: "The Ring", layout: plain_field }, Made { ..won, name: "Theirs" })
  keep_elsewhere(tab, 0, theirs)
  tab.click("Undo anyway")
  expect kept(tab) == [theirs] and tab.is_disabled("Undo")
}

// What can happen to a level while it's in the editor.
type Step =
  | set_drops
  | rename
  | win_elsewhere
  | lose_elsewhere
  | rename_elsewhere
  | edit_elsewhere
  | undo

// The level as it should be, and the versions that Undo goes back through.
data Model { level: Made, earlier: List<Made> = [] }

fn Model.carry_out(edit self, tab: BrowserTab, step: Step) {
  match step {
    :set_drops => {
      @earlier.push(copy @level)
      drops = @level.layout.drops % 6 + 1
      @level = Made { name: @level.name, layout: Layout { ..@level.layout, drops } }
      tab.type("Drops", "{drops}")
    }
    :rename => {
      @earlier.push(copy @level)
      @level.name = "{@level.name}!"
      tab.type("Name", @level.name)
      tab.focus("Drops")
    }
    :win_elsewhere | :lose_elsewhere => {
      if step == :win_elsewhere { @level.solution = won_ring().solution }
      @level.best.home = max(@level.best.home, if step == :win_elsewhere { 150 } else { 8 })
      keep_elsewhere(tab, 0, @level)
    }
    :rename_elsewhere => @replace(tab, Made { ..@level, name: "{@level.name}?" })
    :edit_elsewhere => {
      layout = Layout { ..@level.layout, seconds: @level.layout.seconds + 1 }
      @replace(tab, Made { name: @level.name, layout })
    }
    :undo => @undo(tab)
  }

  expect kept(tab) == [@level]
}

// Once another tab has edited the level, there's nothing that Undo could safely go back to.
fn Model.replace(edit self, tab: BrowserTab, level: Made) {
  self = Model { level }
  keep_elsewhere(tab, 0, level)
}

fn Model.undo(edit self, tab: BrowserTab) {
  version = @earlier.pop() else return
  tab.click("Undo")
  if version.layout == @level.layout {
    @level.name = version.name
  } else {
    if @level.is_won() {
      expect tab.is_visible(question)
      tab.click("Cancel")
      expect kept(tab) == [@level]
      click_all(tab, ["Undo", "Undo anyway"])
    }

    @level = version
  }

  expect not tab.is_visible(question)
}

test "after any two steps, Undo asks just when a win would go, and declining changes nothing" {
  set_time_limit(120s)
  var model = Model { level: won_ring() }
  tab = open_in("maker", "/", levels: [model.level])
  click_all(tab, ["My levels", "Edit The Ring"])
  first = each(Step.all)
  for second in Step.all {
    for step in [Step.set_drops, first, second] { model.carry_out(tab, step) }
    while not model.earlier.is_empty() { model.carry_out(tab, :undo) }
    expect tab.is_disabled("Undo")
  }
}

test "Undo takes back 25 edits in turn, and each level has its own" {
  set_time_limit(120s)
  tab = edit_ring()
  for seconds in 46..=70 { tab.type("Seconds", "{seconds}") }
  tab.click("My levels")
  tab.click("New level")
  expect tab.is_disabled("Undo")
  tab.click("My levels")
  tab.click("Edit The Ring")
  for seconds in reverse 45..70 {
    tab.click("Undo")
    expect tab.value("Seconds") == "{seconds}"
  }

  expect tab.is_disabled("Undo") and kept(tab).map(it => it.layout) == [ring_copy(), plain_field]
}
