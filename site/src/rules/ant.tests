import ./geometry { circle }
import ./shape { shape }

fn ant_at(x: Int, y: Int, heading: Heading) -> Ant {
  Ant { id: 0, x: x * grains, y: y * grains, heading, lane: 0, seed: 12_345 }
}

fn walked(start: Ant, ticks: Int, terrain: Terrain, scent: Scent) -> Ant {
  var ant = copy start
  for _ in 0..ticks { ant = ant.step(terrain, scent) }
  ant
}

test "an ant on bare ground goes roughly straight, and its seed decides the wobble" {
  (terrain, scent, start) = (Terrain([], []), Scent(), ant_at(100, 300, 0))
  end = walked(start, 50, terrain, scent)
  expect end.place().is_within(20, point(200, 300))
  expect walked(Ant { ..start, seed: 999 }, 50, terrain, scent).place() != end.place()
}

test "an ant follows a trail that bends away" (slope: i8) {
  rise: Int = slope
  var scent = Scent()
  for i in 0..=30 {
    scent.spread(circle(120 + 8 * i, 300 + rise * i / 30, 12), 30_000)
  }

  end = walked(ant_at(100, 300, 0), 115, Terrain([], []), scent).place()
  expect end.x > 290 and (end.y - 300 - rise * (end.x - 120) / 240).abs() <= 12
}

test "an ant turns along a root in its way, though there's scent beyond it" {
  terrain = Terrain([shape([(200, 100, 7), (200, 300, 7), (200, 500, 7)])], [])
  var scent = Scent()
  scent.spread(circle(220, 300, 12), 60_000)
  end = walked(ant_at(150, 300, 0), 60, terrain, scent).place()
  expect end.x < 200 and (end.y - 300).abs() > 40
}

test "an ant gets out of a corner" (lane: Lane, heading: Heading) {
  end = walked(Ant { ..ant_at(13, 13, heading), lane }, 60, Terrain([], []), Scent())
  expect end.place().distance(point(13, 13)) > 40
}
