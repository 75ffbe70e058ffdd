expect direction(0) == Direction { x: 256, y: 0 }
expect direction(180) == Direction { x: 0, y: 256 }
expect direction(450) == Direction { x: -181, y: -181 }
expect turned(5, -10) == 715 and turned(715, 10) == 5

expect point(0, 0).cell() == 0 and point(959, 719).cell() == cell_count - 1
expect point(-1, 5).cell() is none and point(960, 5).cell() is none
expect point(-3, 720).nearest_on_field() == point(0, 719)
expect point(960, 5).nearest_on_field() == point(959, 5)
expect middle_of(241) == point(6, 6)

test "a circle covers just the cells whose middles it holds" (x: i8, y: i8, radius: u8) {
  disc = circle(x, y, radius / 4)
  var expected = List<Cell>()
  for cell in 0..cell_count / 3 {
    if disc.has(middle_of(cell)) { expected.push(cell) }
  }

  expect disc.cells() == expected
}
