// Places and directions on the field. The rules count only in whole numbers, so a round comes out
// the same in every browser.
import math { tau }

pub const field_width = 960
pub const field_height = 720

// A place, measured from the field's top left corner.
pub data Point { x: Int, y: Int }

pub fn point(x: Int, y: Int) -> Point { Point { x, y } }

pub fn Point.is_on_field(self) -> Bool { 0 <= @x < field_width and 0 <= @y < field_height }

pub fn Point.squared_distance(self, other: Point) -> Int {
  (@x - other.x) * (@x - other.x) + (@y - other.y) * (@y - other.y)
}

pub fn Point.distance(self, other: Point) -> Int { @squared_distance(other).isqrt() }

pub fn Point.is_within(self, radius: Int, other: Point) -> Bool {
  @squared_distance(other) <= radius * radius
}

pub data Circle { center: Point, radius: Int }

pub fn circle(x: Int, y: Int, radius: Int) -> Circle { Circle { center: Point { x, y }, radius } }

pub fn Circle.has(self, place: Point) -> Bool { place.is_within(@radius, @center) }

// The ground and its scent are kept in a grid of square cells, row by row.
pub const cell_size = 4
pub const columns = field_width / cell_size
pub const rows = field_height / cell_size
pub const cell_count = columns * rows

pub type Cell = Int where 0 <= it < cell_count

pub fn Point.cell(self) -> Cell? {
  if @is_on_field() { @y / cell_size * columns + @x / cell_size } else { none }
}

pub fn middle_of(cell: Cell) -> Point {
  point(cell % columns * cell_size + cell_size / 2, cell / columns * cell_size + cell_size / 2)
}

// The cells whose middles are in the circle.
pub fn Circle.cells(self) -> List<Cell> {
  var found = List<Cell>()
  for y in @center.y - @radius..@center.y + @radius + cell_size by cell_size {
    for x in @center.x - @radius..@center.x + @radius + cell_size by cell_size {
      cell = point(x, y).cell() else continue
      if @has(middle_of(cell)) { found.push(cell) }
    }
  }

  found
}

// Headings are in half degrees. Zero is to the right, and they grow clockwise.
pub const full_turn = 720

pub type Heading = Int where 0 <= it < full_turn

pub fn turned(heading: Heading, turn: Int) -> Heading { (heading + turn).floor_mod(full_turn) }

// Ants move by fractions of a unit, so they count this many grains to each one.
pub const grains = 256

pub type Component = Int where -grains <= it <= grains

// One unit of length along a heading, in grains.
pub data Direction { x: Component, y: Component }

const directions: List<Direction> = List.filled_by(full_turn, heading => {
  angle = radians(heading)
  Direction { x: to_component(angle.cos()), y: to_component(angle.sin()) }
})

fn to_component(fraction: F64) -> Component {
  (fraction * F64(grains)).round().to_int_clamped(-grains, grains)
}

pub fn radians(heading: Int) -> F64 { F64(heading) * tau / F64(full_turn) }

pub fn direction(heading: Heading) -> Direction { directions[heading] }
