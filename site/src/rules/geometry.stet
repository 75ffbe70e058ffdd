// Places and directions on the field. The rules count only in whole numbers, so a round comes out
// the same in every browser.
import math { tau }

pub const field_width = 960
pub const field_height = 720

// A place, measured from the field's top left corner.
pub data Point { x: Int, y: Int }

pub fn point(x: Int, y: Int) -> Point { Point { x, y } }

pub fn Point.is_on_field(self) -> Bool { 0 <= @x < field_width and 0 <= @y < field_height }

pub fn Point.nearest_on_field(self) -> Point {
  point(@x.clamp(0, field_width - 1), @y.clamp(0, field_height - 1))
}

pub fn Point.squared_distance(self, other: Point) -> Int {
  (@x - other.x) * (@x - other.x) + (@y - other.y) * (@y - other.y)
}

pub fn Point.distance(self, other: Point) -> Int {
  claim result >= 0 and result * result <= squared_gap(self, other) < (result + 1) * (result + 1)

  @squared_distance(other).isqrt()
}

pub fn Point.is_within(self, radius: Int, other: Point) -> Bool {
  @squared_distance(other) <= radius * radius
}

pub data Circle { center: Point, radius: Int }

pub fn circle(x: Int, y: Int, radius: Int) -> Circle { Circle { center: Point { x, y }, radius } }

pub fn Circle.has(self, place: Point) -> Bool {
  claim result == is_near(place, @radius, @center)

  place.is_within(@radius, @center)
}

// The ground and its scent are kept in a grid of square cells, row by row.
pub const cell_size = 4
pub const columns = field_width / cell_size
pub const rows = field_height / cell_size
pub const cell_count = columns * rows

pub type Cell = Int where 0 <= it < cell_count

pub fn Point.cell(self) -> Cell? {
  claim (result is none) == not (0 <= @x < 960 and 0 <= @y < 720)
  claim if result is some(cell) {
    -2 <= @x - middle_of(cell).x < 2 and -2 <= @y - middle_of(cell).y < 2
  }

  if @is_on_field() { @y / cell_size * columns + @x / cell_size } else { none }
}

pub fn middle_of(cell: Cell) -> Point {
  point(cell % columns * cell_size + cell_size / 2, cell / columns * cell_size + cell_size / 2)
}

// What the claims mean by "within `radius` of `center`".
pub spec fn is_near(place: Point, radius: Int, center: Point) -> Bool {
  squared_gap(place, center) <= radius * radius
}

pub spec fn squared_gap(a: Point, b: Point) -> Int {
  (a.x - b.x) * (a.x - b.x) + (a.y - b.y) * (a.y - b.y)
}

// The cells whose middles are in the circle, each of them once.
pub fn Circle.cells(self) -> List<Cell> {
  require @radius >= 0
  claim every cell: Cell {
    result.has(cell) == is_near(middle_of(cell), @radius, @center)
  }

  claim every later in 0..result.size {
    every earlier in 0..later { result[earlier] < result[later] }
  }

  (left, right) = span(@center.x, @radius, columns)
  (top, bottom) = span(@center.y, @radius, rows)
  var found = List<Cell>()
  prove every cell: Cell {
    if is_near(middle_of(cell), @radius, @center) {
      top <= cell / columns < bottom and left <= cell % columns < right
    }
  } by {
    near_is_in_square(middle_of(cell), @radius, @center)
  }

  for row in top..bottom {
    for column in left..right {
      invariant are_cells_before(found, self, row * columns + column)

      cell: Cell = row * columns + column
      if @has(middle_of(cell)) { found.push(cell) }
    }
  }

  found
}

spec fn are_cells_before(found: [Cell], disc: Circle, end: Int) -> Bool {
  (every cell: Cell {
    found.has(cell) == (cell < end and is_near(middle_of(cell), disc.radius, disc.center))
  })
    and every later in 0..found.size {
      found[later] < end and every earlier in 0..later { found[earlier] < found[later] }
    }
}

proof fn near_is_in_square(place: Point, radius: Int, center: Point) {
  require radius >= 0, is_near(place, radius, center)
  claim (place.x - center.x).abs() <= radius and (place.y - center.y).abs() <= radius
}

// The rows or the columns that come within `radius` of `center`, out of the `count` that there are.
fn span(center: Int, radius: Int, count: Size) -> (Int, Int) {
  (
    ((center - radius) / cell_size).clamp(0, count),
    ((center + radius) / cell_size + 1).clamp(0, count),
  )
}

// Headings are in half degrees. Zero is to the right, and they grow clockwise.
pub const full_turn = 720

pub type Heading = Int where 0 <= it < full_turn

pub fn turned(heading: Heading, turn: Int) -> Heading { (heading + turn).floor_mod(full_turn) }

// Ants move by fractions of a unit, so they count this many grains to each one.
pub const grains = 256

pub type Component = Int where -grains <= it <= grains

// One unit of length along a heading, in grains.
pub data Direction { x: Component, y: Component }

const directions: List<Direction> = List.filled_by(full_turn, heading => {
  angle = radians(heading)
  Direction { x: to_component(angle.cos()), y: to_component(angle.sin()) }
})

fn to_component(fraction: F64) -> Component {
  (fraction * F64(grains)).round().to_int_clamped(-grains, grains)
}

pub fn radians(heading: Int) -> F64 { F64(heading) * tau / F64(full_turn) }

pub fn direction(heading: Heading) -> Direction { directions[heading] }
