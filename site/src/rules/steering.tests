// The smells are given from left to right.
fn smelling(a: Strength, b: Strength, c: Strength, d: Strength, e: Strength) -> Senses {
  Senses {
    hard_left: :open(a),
    left: :open(b),
    ahead: :open(c),
    right: :open(d),
    hard_right: :open(e),
  }
}

expect choose(smelling(0, 0, 0, 0, 0)) == :ahead
expect choose(smelling(0, 0, 20_000, 21_000, 0)) == :ahead
expect choose(smelling(0, 0, 20_000, 30_000, 0)) == :right
expect choose(smelling(30_000, 0, 20_000, 0, 0)) == :ahead
expect choose(smelling(60_000, 0, 20_000, 0, 0)) == :hard_left

test "an ant that's walled in turns toward the most room" {
  near = Reading.obstacle(0)
  senses = Senses {
    hard_left: near,
    left: :obstacle(2),
    ahead: near,
    right: near,
    hard_right: :obstacle(1),
  }

  expect choose(senses) == :left
}

test "an ant that meets a wall head on turns hard" {
  wall = Reading.obstacle(1)
  expect choose(Senses { hard_left: wall, left: wall, ahead: wall, right: wall, hard_right: wall })
    == :hard_right
}
