import ./shape { shape }

fn sketched(thickness: Thickness, path: [(Int, Int)]) -> Sketch {
  var sketch = Sketch(point(path[0].0, path[0].1), thickness)
  for (x, y) in path[1..] { sketch.extend(point(x, y)) }
  sketch
}

expect sketched(60, [(320, 400), (340, 400)]).puddle() == shape([(320, 400, 30), (340, 400, 30)])
expect sketched(60, [(320, 400), (325, 403)]).puddle() is none

test "a root follows a bend and tapers, and a puddle is thickest in its middle" {
  bend = sketched(56, [(20, 100), (100, 100), (100, 180)])
  expect bend.root()
    == shape([(20, 100, 28), (60, 100, 23), (100, 100, 18), (100, 140, 13), (100, 180, 8)])
  expect bend.puddle()?.knots.map(knot => knot.radius) == [20, 26, 28, 26, 20]
}

test "a sketch can run off the field, and stops after 1,200 units" {
  expect sketched(40, [(900, 100), (5000, 100), (5000, 600)]).root()?.knots.last()?.center
    == point(2100, 100)
}

test "any scribble is within the limits, and as thick as was chosen" (
  thickness: Thickness,
  moves: List<(i8, i8)>,
  last: (i16, i16),
) {
  var place = point(959, 719)
  var sketch = Sketch(place, thickness)
  sketch.extend(point(900, 700))
  for (x, y) in moves {
    place = point(place.x + x, place.y + y)
    sketch.extend(place)
  }

  sketch.extend(point(last.0, last.1))
  for outline in [sketch.root(), sketch.puddle()] {
    expect outline?.knots.map(knot => knot.radius).max() == thickness / 2
  }
}
