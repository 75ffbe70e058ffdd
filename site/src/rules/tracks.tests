import ./fixtures { draw_at_once, clearing, wait_ticks }
import ./geometry { circle, direction, turned }
import ./level { Level }
import ./levels { levels }

fn watch(edit round: Round, ticks: Int) -> Tracks {
  var tracks = Tracks(round)
  for _ in 0..ticks {
    round.advance()
    tracks.record(round)
  }

  tracks
}

test "tracks begin with the first stroke, and end at the nest" {
  var round = Round(clearing())
  expect watch(edit round, 40).paths.all(path => path.is_empty())
  draw_at_once(edit round, [point(300, 310), point(500, 310)])
  tracks = watch(edit round, 600)
  expect tracks.paths.size == 140
  expect tracks.arrivals.map(arrival => arrival.ant.id).sorted() == List.filled_by(140, id => id)
  expect tracks.paths.all(path => path[path.size - 1].is_within(50, point(580, 310)))
}

test "the mill that a level begins with isn't a new one" {
  var round = Round(clearing())
  draw_at_once(edit round, [point(700, 600), point(750, 600)])
  expect watch(edit round, 600).new_mills(round) == []
}

test "strokes that curl back on themselves start a new mill, which is found where it is" {
  var round = Round(Level { ..clearing(), drops: 3, nest: circle(100, 100, 40) })
  draw_at_once(edit round, [point(300, 310), point(500, 310)])
  curl = List.filled_by(19, i => {
    outward = direction(turned(540, i * 40))
    point(500 + outward.x * 50 / 256, 360 + outward.y * 50 / 256)
  })

  draw_at_once(edit round, curl[..10])
  draw_at_once(edit round, curl[9..])
  [mill] = watch(edit round, 600).new_mills(round) else panic("there should be one mill")
  expect mill.center.is_within(20, point(500, 360)) and 35 < mill.radius < 65
}

test "a path that only crosses itself isn't a loop" {
  across = List.filled_by(30, i => point(100 + 8 * i, 300))
  down = List.filled_by(21, i => point(220, 140 + 8 * i))
  expect latest_loop(across + down) is none
  expect latest_loop([]) is none
}

test "all 300 ants of The Great March are followed, each along its own path" {
  var round = Round(levels[7])
  draw_at_once(edit round, [point(700, 600), point(750, 600)])
  var again = copy round
  paths = watch(edit round, 40).paths
  expect paths.size == 300 and paths.all(path => path.size == 10)
  for sample in 0..10 {
    wait_ticks(edit again, 4)
    expect paths.map(path => path[sample]) == again.world.marching.map(ant => ant.place())
  }
}

// Tracks in which the first few ants have been twice round a circle, far from the level's own mill.
fn circling(ants: Int, radius: Int) -> Tracks {
  lap = radius * 44 / 7 / 8
  path = List.filled_by(2 * lap, i => {
    outward = direction(turned(0, i * 720 / lap))
    point(700 + outward.x * radius / 256, 400 + outward.y * radius / 256)
  })

  Tracks { paths: List.filled_by(140, id => if id < ants { path } else { [] }) }
}

test "eight ants on one loop are a mill, whether it's small or large, and seven aren't" {
  (round, radius) = (Round(clearing()), each(25, 100, 190))
  expect circling(7, radius).new_mills(round) == []
  [mill] = circling(8, radius).new_mills(round) else panic("there should be one mill")
  expect mill.center.is_within(5, point(700, 400)) and (mill.radius - radius).abs() <= 3
}
