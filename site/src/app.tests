import test_tabs { css, role, wait }

import ./onlooker { figure, has_ants, has_scent, scores }
import ./player { drag, draw_exit }
import ./visitor { open_game }

with test_tabs

test "the first screen shows a ring of scent, and the clock waits for the player" {
  tab = open_game()
  wait(3s)
  expect has_scent(tab, 330, 300) and not has_scent(tab, 330, 400)
  expect has_ants(tab, 429, 400) and not has_ants(tab, 480, 280)
  expect scores(tab) == ["0", "150", "3", "45 s"]
}

test "one good stroke brings every ant home, and the counts add up all the way" {
  set_time_limit(120s)
  tab = open_game()
  draw_exit(tab)
  always(() => figure(tab, "home") + figure(tab, "marching") == 150, () => wait(10s))
  expect 0 < figure(tab, "home") < 150 and scores(tab)[2..] == ["2", "35 s"]
  expect tab.count(css(".drops svg")) == 3 and tab.count(css(".drops .spent")) == 1

  // By now the ants are on the highway, and have left the far side of the ring.
  expect has_ants(tab, 480, 280) and not has_ants(tab, 429, 400)
  wait(12s)
  expect scores(tab)[..2] == ["150", "0"]
}

test "Restart brings back the ants, the drops and the time" {
  tab = open_game()
  draw_exit(tab)
  wait(8s)
  tab.click("Restart")
  expect scores(tab) == ["0", "150", "3", "45 s"] and not has_scent(tab, 480, 280)
}

test "strokes that curl into a circle start another mill, and the page says so" {
  set_time_limit(120s)
  tab = open_game()
  drag(tab, [(400, 329), (490, 400), (560, 420)])
  drag(tab, [(560, 420), (590, 430), (608, 460), (604, 492), (580, 515), (550, 519)])
  drag(tab, [(550, 519), (520, 500), (510, 468), (524, 436), (560, 420)])
  expect tab.texts(role(:status)) == ["That was your last drop. It's up to the ants now."]
  wait(16s)
  expect tab.texts(role(:status)) == ["They've started another mill!"]
  tab.click("Restart")
  expect tab.texts(role(:status))[0].starts_with("Start on the ring")
}
