import ./geometry { circle, point }
import ./shape { shape }

test "a spot of scent is strongest in its middle, and stops at its rim" {
  var scent = Scent()
  scent.spread(circle(102, 102, 12), 14_000)
  expect [102, 106, 110, 114, 118].map(x => scent.at(point(x, 102))).list()
    == [14_000, 10_000, 6000, 2000, 0]
}

test "scent halves in about five seconds on dry ground, and far sooner beside a puddle" {
  terrain = Terrain([], [shape([(290, 300, 40), (310, 300, 40)])])
  (dry, damp, water) = (point(102, 102), point(302, 354), point(302, 302))
  var scent = Scent()
  for center in [dry, damp, water] { scent.spread(Circle { center, radius: 4 }, 40_000) }
  for _ in 0..165 { scent.fade(terrain) }

  expect 19_500 < scent.at(dry) < 20_500
  expect 3000 < scent.at(damp) < 4000
  expect scent.at(water) == 0
}
