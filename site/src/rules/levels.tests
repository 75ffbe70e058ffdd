import ./outcome { outcome_of }
import ./round { Round, longest_wait, ticks_per_second }

test "each level's hint can be drawn in full, and earns three stars" {
  level = levels[each(0..levels.size)]
  var round = Round(level)
  for points in level.hint {
    round.draw_stroke(points)
    expect round.dabs[round.dabs.size - 1].place.is_within(14, points[points.size - 1])
  }

  while not round.is_over() { round.advance() }
  expect outcome_of(round).stars() == 3
}

test "left alone, each level's mills keep their ants and stay where they are" {
  level = levels[each(0..levels.size)]
  var round = Round(level)
  while not round.is_over() { round.advance() }
  for mill in level.mills {
    distances = round.world.marching.map(ant => ant.place().distance(mill.ring.center))
    expect distances.count(distance => (distance - mill.ring.radius).abs() <= 32) == mill.ants
  }
}

// What's saved about a level goes by its name.
expect Set.of(levels.map(level => level.name)).size == levels.size

// A link holds each tick in 16 bits.
expect levels.all(level => longest_wait + level.seconds * ticks_per_second <= 65_535)
