import random

import ./fixtures { draw_at_once, draw_by_hand, play_out, wait_ticks }
import ./outcome { outcome_of }
import ./round { Round, longest_wait, ticks_per_second }

test "each level's hint can be drawn in full, and earns three stars" {
  level = levels[each(0..levels.size)]
  var round = Round(level)
  for points in level.hint {
    draw_at_once(edit round, points)
    expect round.dabs[round.dabs.size - 1].place.is_within(14, points[points.size - 1])
  }

  while not round.is_over() { round.advance() }
  expect outcome_of(round).stars() == 3
}

// The ants are chaotic, so no hint wins every time. These two count the wins in 20 tries, which
// start from 2 to 40 seconds in.
fn late_round(level: Level, attempt: Int) -> Round {
  var round = Round(level)
  wait_ticks(edit round, (2 + 2 * attempt) * ticks_per_second)
  round
}

fn wins(edit round: Round) -> Bool {
  play_out(edit round)
  outcome_of(round).stars() == 3
}

test "drawn exactly but late, in a pause, each hint earns three stars nine times in ten" {
  set_time_limit(240s)
  level = levels[each(0..levels.size)]
  var won = 0
  for attempt in 0..20 {
    var round = late_round(level, attempt)
    for points in level.hint { draw_at_once(edit round, points) }
    if wins(edit round) { won += 1 }
  }

  expect won >= 18
}

test "drawn late by hand, up to 5 units off, each hint earns three stars four times in five" {
  set_time_limit(240s)
  level = levels[each(0..levels.size)]
  var rng = random.new(level.seed), won = 0
  for attempt in 0..20 {
    var round = late_round(level, attempt)
    for points in level.hint {
      rough = points.map(it => point(it.x + rng.between(-5, 5), it.y + rng.between(-5, 5)))
      draw_by_hand(edit round, rough)
      wait_ticks(edit round, rng.between(10, 30))
    }

    if wins(edit round) { won += 1 }
  }

  expect won >= 16
}

test "left alone, each level's mills keep their ants and stay where they are" {
  level = levels[each(0..levels.size)]
  var round = Round(level)
  while not round.is_over() { round.advance() }
  for mill in level.mills {
    distances = round.world.marching.map(ant => ant.place().distance(mill.ring.center))
    expect distances.count(distance => (distance - mill.ring.radius).abs() <= 32) == mill.ants
  }
}

// What's saved about a level goes by its name.
expect Set.of(levels.map(level => level.name)).size == levels.size

// A link holds each tick in 16 bits.
expect levels.all(level => longest_wait + level.seconds * ticks_per_second <= 65_535)
