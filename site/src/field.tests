import test_tabs { BrowserTab, css, wait }

import ./maker { link_to }
import ./onlooker { figure, has_scent }
import ./player { drag, draw_exit, play_stroke }
import ./rules/fixtures { won_ring }
import ./rules/made { Made }
import ./visitor { open_game, open_in }

with test_tabs

test "on a phone the field lies on its side, and strokes land where they're drawn" {
  set_time_limit(120s)
  tab = open_game()
  tab.resize(390, 800)
  wait(400ms)
  box = tab.bounding_box(css("#ants"))
  expect box.height > box.width > 340.0 and not tab.overflows_horizontally(css("html"))

  // On its side, the field's (x, y) is at (720 - y, x).
  drag(tab, [(419, 318), (446, 520)])
  expect has_scent(tab, 440, 480)
  wait(20s)
  expect tab.texts(css("h2")) == ["All 150 ants are home!"]
  button = tab.bounding_box("Try again")
  expect button.y + button.height < 800.0
}

test "on its side, the arrow keys still move the cursor the way they point" {
  tab = open_game()
  tab.resize(390, 800)
  wait(400ms)
  tab.focus(css("#ants"))
  tab.press("enter")
  for _ in 0..4 { tab.press("right") }
  tab.press("enter")
  expect has_scent(tab, 360, 330) and not has_scent(tab, 280, 330) and figure(tab, "drops") == 2
}

test "in half of a phone's screen, the field still fills the width" {
  tab = open_game()
  tab.resize(400, 390)
  wait(400ms)
  expect tab.bounding_box(css("#ants")).width > 340.0
}

// The field has its own shape and room to draw in, and nothing covers it or runs off the side.
fn expect_room(tab: BrowserTab, width: Int, height: Int) {
  tab.resize(width, height)
  wait(200ms)
  field = tab.bounding_box(css(".field"))
  (long, short) = (max(field.width, field.height), min(field.width, field.height))
  expect long >= 200.0 and (short - long * 0.75).abs() < 1.0
  expect width <= height or field.height <= F64(height)
  expect not tab.overflows_horizontally(css("html"))
  expect tab.bounding_boxes(css("button, dl, p")).all(box => not box.overlaps(field))
}

test "the field and its picture have room in a window of any shape" {
  set_time_limit(120s)
  tab = open_game()
  if each(false, true) {
    draw_exit(tab)
    tab.click("Fast")
    wait(6s)
    expect tab.is_visible("Try again")
  }

  for width in [320, 400, 480, 600, 601, 700, 1280] {
    for height in [200, 320, 390, 560, 561, 600, 1000] { expect_room(tab, width, height) }
  }
}

test "a made level with the widest name has room in a round, in its results and in the editor" {
  set_time_limit(120s)
  tab = open_in("friend", link_to(Made { ..won_ring(), name: "W".repeat(30) }))
  match each("round", "results", "editor") {
    "results" => play_stroke(tab)
    "editor" => tab.click("Edit a copy")
    else => {}
  }

  for (width, height) in [(320, 200), (320, 568), (601, 561), (700, 1000), (800, 390)] {
    expect_room(tab, width, height)
  }
}

test "random clicks, keys and reloads break nothing" {
  set_time_limit(120s)
  open_game().run_random_steps(40)
}
