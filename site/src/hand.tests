import test_tabs { BrowserTab, css, wait }

import ./onlooker { copied_round, figure, has_scent, scores }
import ./player { drag, draw_slip, pause_at_start, pixel, point_to, run_to_end }
import ./rules/fixtures { exit }
import ./visitor { open_game }

with test_tabs

test "a drag lays scent under the pointer until the drop runs dry, and the scent fades" {
  tab = open_game()
  drag(tab, [(520, 420), (620, 420), (620, 520), (500, 520)])
  expect has_scent(tab, 570, 426) and has_scent(tab, 626, 480)
  expect not has_scent(tab, 570, 470) and not has_scent(tab, 560, 520)
  expect figure(tab, "drops") == 2
  wait(12s)
  expect not has_scent(tab, 570, 426)
}

test "a click or a twitch costs nothing, and doesn't start the clock" {
  tab = open_game()
  drag(tab, [(600, 420)])
  drag(tab, [(600, 420), (608, 424)])
  point_to(tab, 700, 420)
  wait(2s)
  expect scores(tab) == ["0", "150", "3", "45 s"]
}

test "a drag of 12 units costs no drop, and a stroke stays when the browser cancels its touch" {
  set_time_limit(120s)
  tab = open_game()
  pause_at_start(tab)
  drag(tab, [(690, 250), (702, 250)])
  expect figure(tab, "drops") == 3
  tab.finger_down(css("#ants"), pixel(tab, exit[0].x), pixel(tab, exit[0].y))
  tab.finger_move(css("#ants"), pixel(tab, exit[1].x), pixel(tab, exit[1].y))
  tab.cancel_touch()
  expect figure(tab, "drops") == 2
  tab.click("Pause")
  run_to_end(tab)
  expect scores(tab) == ["150", "0", "2", "29 s"]
}

test "a drag can begin at the very edge of the field" {
  tab = open_game()
  tab.point_at(css("#ants"), pixel(tab, 600), tab.bounding_box(css("#ants")).height - 0.2)
  tab.pointer_down()
  point_to(tab, 600, 640)
  expect figure(tab, "drops") == 2 and has_scent(tab, 600, 680)
}

test "with no drops left, a drag lays nothing" {
  tab = open_game()
  for y in [400, 440, 480] { drag(tab, [(600, y), (640, y)]) }
  drag(tab, [(640, 480), (760, 480)])
  expect figure(tab, "drops") == 0 and has_scent(tab, 620, 480) and not has_scent(tab, 700, 480)
}

test "a stroke that's under way at a restart is dropped" {
  tab = open_game()
  point_to(tab, 600, 420)
  tab.pointer_down()
  point_to(tab, 640, 420)
  tab.press_in("Restart", "enter")
  point_to(tab, 740, 420)
  expect figure(tab, "drops") == 3 and not has_scent(tab, 700, 420)
}

test "a press that hasn't yet become a stroke is dropped by a restart or a take back" {
  tab = open_game()
  draw_slip(tab)
  point_to(tab, 600, 420)
  tab.pointer_down()
  tab.press(each("r", "z"))
  point_to(tab, 740, 420)
  expect figure(tab, "drops") == 3
}

test "a second finger neither draws nor ends the first one's stroke" {
  tab = open_game()
  field = css("#ants")
  tab.finger_down(field, pixel(tab, 560), pixel(tab, 420))
  tab.finger_move(field, pixel(tab, 600), pixel(tab, 420))
  tab.finger_down(field, pixel(tab, 600), pixel(tab, 500), finger: 2)
  tab.finger_move(field, pixel(tab, 700), pixel(tab, 500), finger: 2)
  tab.finger_up(finger: 2)
  tab.finger_move(field, pixel(tab, 720), pixel(tab, 420))
  tab.finger_up()
  expect figure(tab, "drops") == 2 and has_scent(tab, 690, 420) and not has_scent(tab, 650, 500)
}

test "switching to another window ends the stroke" {
  tab = open_game()
  point_to(tab, 600, 420)
  tab.pointer_down()
  point_to(tab, 640, 420)
  tab.hide()
  tab.show()
  point_to(tab, 740, 420)
  expect has_scent(tab, 620, 420) and not has_scent(tab, 700, 420)
}

test "a drag doesn't carry on a stroke that the keyboard has drawn since" {
  tab = open_game()
  tab.click("Pause")
  point_to(tab, 600, 420)
  tab.pointer_down()
  point_to(tab, 640, 420)

  // This stroke goes from (330, 400) to (360, 400).
  for key in ["enter", "right", "right", "enter"] { tab.press_in(css("#ants"), key) }
  point_to(tab, 680, 420)
  expect figure(tab, "drops") == 1 and not has_scent(tab, 500, 409)
}

test "a stroke that's still being drawn is taken back, and the rest of its drag draws nothing" {
  tab = open_game()
  pause_at_start(tab)
  point_to(tab, 15, 15)
  tab.pointer_down()
  point_to(tab, 35, 15)
  expect figure(tab, "drops") == 2 and has_scent(tab, 25, 15)
  tab.press("z")
  point_to(tab, 100, 15)
  tab.pointer_up()
  expect figure(tab, "drops") == 3 and [25, 45, 65, 85].all(x => not has_scent(tab, x, 15))
  drag(tab, [(15, 15), (100, 15)])
  expect figure(tab, "drops") == 2 and has_scent(tab, 65, 15)
}

test "after a take back, a drag carries on neither an earlier stroke nor a later one" {
  tab = open_game()
  tab.click("Pause")
  begin_with(tab, :mouse)

  // Either way, as many drops are left as when the drag began.
  if each(false, true) {
    begin_with(tab, :keys)
    tab.press("z")
  } else {
    tab.press("z")
    begin_with(tab, :keys)
  }

  move_with(tab, :mouse, 700)
  expect figure(tab, "drops") == 2 and not has_scent(tab, 660, 180) and not has_scent(tab, 461, 335)
}

type Tool = mouse | finger | keys

// Each tool draws to the right along a row of its own, and the keys begin at the mill's middle.
table row(tool: Tool) -> Int {
  :mouse  => 180
  :finger => 540
  :keys   => 400
}

fn begin_with(tab: BrowserTab, tool: Tool) {
  match tool {
    :mouse => {
      point_to(tab, 560, row(tool))
      tab.pointer_down()
    }
    :finger => tab.finger_down(css("#ants"), pixel(tab, 560), pixel(tab, row(tool)))
    :keys => for key in ["enter", "right", "right", "enter"] { tab.press_in(css("#ants"), key) }
  }

  move_with(tab, tool, 600)
}

fn move_with(tab: BrowserTab, tool: Tool, x: Int) {
  match tool {
    :mouse => point_to(tab, x, row(tool))
    :finger => tab.finger_move(css("#ants"), pixel(tab, x), pixel(tab, row(tool)))
    :keys => {}
  }
}

test "whichever tools draw at once, each stroke stays on the row that it began on" {
  set_time_limit(120s)
  (first, second) = (each(Tool.all), each(Tool.all))
  if first == second { return }
  tab = open_game()
  tab.click("Pause")
  begin_with(tab, first)
  begin_with(tab, second)
  move_with(tab, first, 640)
  move_with(tab, second, 640)
  tab.press("p")
  tab.press("f")
  wait(12s)
  tab.press_in("Copy link", "enter")
  dabs = copied_round(tab).dabs

  // A second pointer does nothing, but the keys work beside either.
  rows = dabs.filter(dab => dab.begins_stroke()).map(dab => dab.place.y)
  expect rows
    == if first == :keys or second == :keys { [row(first), row(second)] } else { [row(first)] }
  for i in 1..dabs.size {
    expect dabs[i].begins_stroke() or dabs[i].place.y == dabs[i - 1].place.y
  }
}
