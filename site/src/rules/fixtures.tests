import ./geometry { Point, circle, point }
import ./layout { Layout, layout_of }
import ./level { Level }
import ./levels { levels }
import ./made { Made }
import ./mill { Mill }
import ./round { Round }

// A clockwise mill on bare ground. Its ants pass (300, 310) on their way to the right, where the
// nest is straight ahead of them.
pub fn clearing(ants: Size = 140) -> Level {
  Level {
    name: "Clearing",
    advice: "",
    mills: [Mill { ring: circle(300, 400, 90), spin: :clockwise, ants }],
    nest: circle(580, 310, 40),
    drops: 2,
    seconds: 30,
    seed: 1,
  }
}

pub fn wait_ticks(edit round: Round, ticks: Int) {
  for _ in 0..ticks { round.advance() }
}

pub fn play_out(edit round: Round) {
  while not round.is_over() { round.advance() }
}

// Draws a whole stroke through some points, within one tick.
pub fn draw_at_once(edit round: Round, points: [Point]) {
  if not round.begin_stroke(points[0]) { return }
  for target in points[1..] { round.extend_stroke(target) }
}

// Draws a stroke while the ants march on, at about a dab to each tick.
pub fn draw_by_hand(edit round: Round, points: [Point]) {
  if not round.begin_stroke(points[0]) { return }
  for i in 1..points.size {
    (from, to) = (points[i - 1], points[i])
    moves = max(from.distance(to) / 8, 1)
    for move in 1..=moves {
      round.advance()
      round.extend_stroke(
        point(from.x + (to.x - from.x) * move / moves, from.y + (to.y - from.y) * move / moves)
      )
    }
  }
}

pub fn ring_copy() -> Layout { layout_of(levels[0]) else panic("The Ring can't be copied") }

// This stroke leaves The Ring's mill for its nest, and this one is far from any ant.
pub const exit: List<Point> = [point(318, 301), point(520, 274)]
pub const slip: List<Point> = [point(15, 15), point(35, 15)]

// A whole round, with all of its strokes drawn at one tick.
pub fn played(level: Level, strokes: [List<Point>], tick: Int = 0) -> Round {
  var round = Round(level)
  wait_ticks(edit round, tick)
  for points in strokes { draw_at_once(edit round, points) }
  play_out(edit round)
  round
}

pub fn won_ring() -> Made {
  var made = Made { name: "The Ring", layout: ring_copy() }
  made.record(played(made.level(), [exit]))
  made
}
