import math { pi }

import ./geometry { circle }
import ./shape { shape }

fn ant_at(x: Int, y: Int, heading: Heading) -> Ant {
  Ant { id: 0, x: x * grains, y: y * grains, heading, lane: 0, seed: 12_345 }
}

fn walked(start: Ant, ticks: Int, terrain: Terrain, scent: Scent) -> Ant {
  var ant = copy start
  for _ in 0..ticks { ant = ant.step(terrain, scent) }
  ant
}

test "an ant on bare ground goes roughly straight, and its seed decides the wobble" {
  (terrain, scent, start) = (Terrain([], []), Scent(), ant_at(100, 300, 0))
  end = walked(start, 50, terrain, scent)
  expect end.place().is_within(20, point(200, 300))
  expect walked(Ant { ..start, seed: 999 }, 50, terrain, scent).place() != end.place()
}

test "an ant follows a trail that bends away" (slope: i8) {
  rise: Int = slope
  var scent = Scent()
  for i in 0..=30 {
    scent.spread(circle(120 + 8 * i, 300 + rise * i / 30, 12), 30_000)
  }

  end = walked(ant_at(100, 300, 0), 115, Terrain([], []), scent).place()
  expect end.x > 290 and (end.y - 300 - rise * (end.x - 120) / 240).abs() <= 12
}

test "an ant turns along a root in its way, though there's scent beyond it" {
  terrain = Terrain([shape([(200, 100, 7), (200, 300, 7), (200, 500, 7)])], [])
  var scent = Scent()
  scent.spread(circle(220, 300, 12), 60_000)
  end = walked(ant_at(150, 300, 0), 60, terrain, scent).place()
  expect end.x < 200 and (end.y - 300).abs() > 40
}

test "an ant gets out of a corner" (lane: Lane, heading: Heading) {
  end = walked(Ant { ..ant_at(13, 13, heading), lane }, 60, Terrain([], []), Scent())
  expect end.place().distance(point(13, 13)) > 40
}

test "each feeler's tip is 28 units out at its own angle, from the middle of the ant's trail" {
  for heading in 0..full_turn {
    for lane in [-10, 0, 10] {
      ant = Ant { ..ant_at(400, 300, heading), lane }
      for (feeler, degrees) in feeler_angles {
        (forward, outward) =
          (F64(heading) * pi / 360.0, (F64(heading) / 2.0 + degrees) * pi / 180.0)
        tip = ant.along(feeler, reach)
        x = 400.0 - forward.sin() * F64(lane) + outward.cos() * 28.0
        y = 300.0 + forward.cos() * F64(lane) + outward.sin() * 28.0

        // A place is rounded down, and a direction is good to one part in 512.
        expect -1.1 < F64(tip.x) - x < 0.1 and -1.1 < F64(tip.y) - y < 0.1
      }
    }
  }
}

const feeler_angles: List<(Feeler, F64)> = [
  (:hard_left, -38.0), (:left, -19.0), (:ahead, 0.0), (:right, 19.0), (:hard_right, 38.0),
]

test "the wobble leans neither way, and each size of it comes up" {
  var seed: Seed = 1, counts = List.filled(9, 0)
  for _ in 0..9000 {
    seed = next_seed(seed)
    counts[wobble(seed) + 4] += 1
  }

  expect counts.all(count => 900 < count < 1100)
}
