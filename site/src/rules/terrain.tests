import ./geometry { point }
import ./shape { shape }

fn Terrain.under(self, x: Int, y: Int) -> Ground {
  @ground(point(x, y).cell() else panic("off the field"))
}

test "a puddle blocks the way, and the ground round it is damp" {
  terrain = Terrain([], [shape([(200, 200, 40), (250, 200, 20)])])
  expect terrain.under(200, 200) == :blocked
  expect terrain.under(200, 250) == :damp and terrain.is_open(point(200, 250))
  expect terrain.under(200, 270) == :dry

  // The damp round one end doesn't drain the other.
  expect terrain.under(220, 200) == :blocked
}

test "a root blocks the way along its whole length, and tapers" {
  terrain = Terrain([shape([(100, 300, 24), (260, 300, 8)])], [])
  for x in 100..=260 { expect not terrain.is_open(point(x, 300)) }
  expect not terrain.is_open(point(100, 318)) and terrain.is_open(point(260, 318))
}

test "the field's edge is closed" {
  terrain = Terrain([], [])
  for place in [point(-5, 100), point(4, 100), point(955, 100), point(100, 4), point(100, 715)] {
    expect not terrain.is_open(place)
  }

  expect terrain.is_open(point(12, 12))
}
