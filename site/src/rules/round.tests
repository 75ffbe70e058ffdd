import ./fixtures { draw_at_once, clearing, play_out }
import ./geometry { point }

test "a stroke runs dry after 200 units, however far the pointer goes" {
  var round = Round(clearing())
  draw_at_once(edit round, [point(100, 100), point(900, 100), point(900, 600)])
  expect round.dabs.size == 26 and round.dabs.last()?.place == point(300, 100)
  expect round.dabs_left() == 0 and round.drops_left() == 1
}

test "a stroke with no drop to pay for it lays nothing, and doesn't lengthen the one before" {
  var round = Round(clearing())
  for y in [100, 120, 124] { draw_at_once(edit round, [point(100, y), point(140, y)]) }
  expect round.drops_left() == 0 and round.dabs.size == 12
}

test "a stroke stops at the edge of the field" {
  var round = Round(clearing())
  draw_at_once(edit round, [point(20, 100), point(-500, 100)])
  expect round.dabs.map(dab => dab.place.x) == [20, 12, 4]
}

test "the clock starts at the first stroke" {
  var round = Round(clearing())
  for _ in 0..100 { round.advance() }
  expect round.ticks_left() == 900
  draw_at_once(edit round, [point(700, 600), point(750, 600)])
  play_out(edit round)
  expect round.tick == 1000 and round.world.home == 0
  expect not round.begin_stroke(point(100, 100))
}

test "the round ends early once every ant is home" {
  var round = Round(clearing())
  draw_at_once(edit round, [point(300, 310), point(500, 310)])
  play_out(edit round)
  expect round.world.home == 140 and round.ticks_left() > 0
}

test "a round that nobody plays doesn't go on for ever" {
  var round = Round(clearing())
  play_out(edit round)
  expect round.tick == longest_wait and not round.has_begun()
}
