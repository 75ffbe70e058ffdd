import test_tabs { BrowserTab, css, role, wait }

import ../maker { edit_ring, kept }
import ../onlooker { color, goals_met, scenery_color, scores }
import ../player { drag, pixel, play_stroke, point_to, press_keys, run_to_end }
import ../rules/fixtures { ring_copy, won_ring }
import ../rules/geometry { point }
import ../rules/layout { PlacedMill }
import ../visitor { open_game, open_in }

with test_tabs

fn is_marked(tab: BrowserTab, x: Int, y: Int) -> Bool {
  wait(200ms)
  tint = color(tab, x, y)
  tint.a > 150 and tint.r > 200 and tint.g < 110
}

fn is_water(tab: BrowserTab, x: Int, y: Int) -> Bool {
  wait(200ms)
  tint = scenery_color(tab, x, y)
  tint.b > tint.r + 30
}

test "two mills that touch are both marked, and the editor says so once" {
  tab = open_game()
  tab.click("My levels")
  tab.click("New level")
  tab.click("Mill")
  drag(tab, [(470, 420)])
  expect tab.texts(role(:status)) == ["Mill 1 touches mill 2. The level can't be played like that."]
  for mill in kept(tab)[0].layout.mills {
    expect is_marked(tab, mill.center.x, mill.center.y + mill.size.radius + 12)
  }
}

test "a piece that's at fault is marked, even after a reload, and stops the level being played" {
  set_time_limit(120s)
  tab = edit_ring()
  drag(tab, [(330, 400), (100, 400)])
  tab.reload()
  tab.click("My levels")
  tab.click("Edit The Ring")
  expect tab.texts(role(:status))
    == ["Mill 1 touches the edge. The level can't be played like that."]
  expect tab.is_disabled("Play") and is_marked(tab, 212, 400)
  drag(tab, [(100, 400), (140, 400)])
  expect tab.is_enabled("Play") and not is_marked(tab, 252, 400)

  drag(tab, [(140, 400), (330, 400)])
  drag(tab, [(690, 250), (430, 400)])
  expect tab.is_disabled("Play") and tab.has_text(role(:status), "Mill 1 touches the nest.")
  drag(tab, [(430, 400), (690, 250)])
  tab.click("Puddle")
  drag(tab, [(320, 400), (340, 400)])
  expect is_water(tab, 330, 400)
  tab.click("Play")
  expect is_water(tab, 330, 400)
  play_stroke(tab)
  expect tab.texts(css("h2, #summary")) == ["All 150 ants are home!", "It took them 16 seconds."]
}

test "a round that doesn't win has a picture and a replay, but no link" {
  set_time_limit(120s)
  tab = edit_ring()
  drag(tab, [(690, 250), (860, 420)])
  tab.click("Play")
  play_stroke(tab)
  tab.click("Watch replay")
  run_to_end(tab)
  expect scores(tab) == ["8", "142", "2", "0 s"] and goals_met(tab) == 0
  expect tab.texts(css(".results button"))
    == ["Try it yourself", "Watch replay", "Save picture", "Edit"]
}

test "a tap, or a drag that comes back, keeps the solution, and Undo takes back a whole drag" {
  tab = open_in("maker", "/", levels: [won_ring()])
  tab.click("My levels")
  tab.click("Edit The Ring")
  drag(tab, [(690, 250), (800, 300), (690, 250)])
  drag(tab, [(330, 400), (334, 403)])
  expect tab.texts(css("#selected")) == ["Mill 1 at (330, 400)"] and tab.is_disabled("Remove")
  expect kept(tab) == [won_ring()] and tab.is_disabled("Undo")

  drag(tab, [(150, 635), (300, 620), (500, 500), (750, 400)])
  expect not kept(tab)[0].is_won() and is_water(tab, 750, 400) and not is_water(tab, 150, 635)
  tab.click("Undo")
  expect kept(tab) == [won_ring()] and is_water(tab, 150, 635)
}

test "a drag of 12 units, which is too short for a stroke, moves a piece" {
  tab = edit_ring()
  drag(tab, [(690, 250), (702, 250)])
  expect kept(tab)[0].layout.nest == point(702, 250)
}

test "mills can be added up to three, resized, turned and removed" {
  tab = edit_ring()
  tab.click("Mill")
  for x in [560, 800, 100] { drag(tab, [(x, 410)]) }
  expect tab.is_visible("A level has at most 3 mills.")
  tab.type("Size", "100 ants")
  tab.type("Turning", "counterclockwise")
  tab.click("Move")
  drag(tab, [(560, 410)])
  tab.click("Remove")
  added = PlacedMill { center: point(800, 410), size: :smallest, spin: :counterclockwise }
  expect kept(tab)[0].layout.mills == [ring_copy().mills[0], added]
  tab.click("Play")
  expect scores(tab) == ["0", "250", "3", "45 s"]
}

test "on a phone, one finger draws a root, and a second or an interrupted one does nothing" {
  tab = edit_ring()
  tab.resize(390, 800)
  wait(400ms)
  tab.tap("Root")
  tab.type("Thickness", "40")

  // On its side, the field's (x, y) is at (720 - y, x).
  plan = css("#plan")
  tab.finger_down(plan, pixel(tab, 320), pixel(tab, 600))
  tab.finger_move(plan, pixel(tab, 320), pixel(tab, 700))
  tab.finger_down(plan, pixel(tab, 600), pixel(tab, 600), finger: 2)
  tab.finger_move(plan, pixel(tab, 600), pixel(tab, 700), finger: 2)
  tab.finger_up(finger: 2)
  tab.finger_move(plan, pixel(tab, 320), pixel(tab, 780))
  tab.finger_up()
  tab.finger_down(plan, pixel(tab, 600), pixel(tab, 600))
  tab.finger_move(plan, pixel(tab, 600), pixel(tab, 700))
  tab.cancel_touch()

  [_, _, root] = kept(tab)[0].layout.roots else panic("there should be one more root")
  expect root.knots.map(knot => knot.center)
    == [600, 640, 680, 720, 760, 780].map(x => point(x, 400))
  expect root.knots[0].radius == 20 and not tab.overflows_horizontally(css("html"))
  tab.tap("Remove")
  expect kept(tab)[0].layout == ring_copy()
}

test "pieces can be moved, added and removed by keyboard alone" {
  set_time_limit(120s)
  tab = edit_ring()
  press_keys(tab, [("enter", 1), ("left", 5), ("escape", 1), ("right", 5)])
  expect kept(tab)[0].layout == ring_copy()
  press_keys(tab, [("enter", 1), ("left", 2), ("shift+up", 1), ("enter", 1)])
  expect tab.texts(css("#selected")) == ["Mill 1 at (310, 399)"]

  // The puddle is straight, though the cursor goes round a corner.
  tab.press_in("Puddle", "enter")
  press_keys(tab, [("enter", 1), ("up", 6), ("right", 4), ("down", 6), ("enter", 1)])
  expect kept(tab)[0].layout.puddles[1].knots.map(it => it.center)
    == [point(310, 399), point(350, 399)]

  tab.press_in("Mill", "enter")
  press_keys(tab, [("right", 22), ("enter", 1)])
  expect tab.texts(css("#selected")) == ["Mill 2 at (570, 399)"]
  press_keys(tab, [("left", 23), ("delete", 2)])
  layout = kept(tab)[0].layout
  expect layout.puddles == ring_copy().puddles and layout.mills.map(it => it.center.x) == [570]
}

test "a drag keeps to its own tool, whatever the keys do meanwhile" {
  tab = edit_ring()
  point_to(tab, 690, 250)
  tab.pointer_down()
  point_to(tab, 750, 250)
  press_keys(tab, [("enter", 1), ("left", 2), ("enter", 1)])
  point_to(tab, 800, 250)
  tab.pointer_up()
  expect kept(tab)[0].layout == Layout { ..ring_copy(), nest: point(800, 250) }
}

test "random clicks, keys and reloads in the editor break nothing" {
  set_time_limit(120s)
  edit_ring().run_random_steps(40)
}
