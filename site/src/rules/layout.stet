// All that decides how a made level plays. Its types hold the editor's limits, so a level that
// comes from a link or from storage keeps to them too.
import ./geometry { Circle, Point, point }
import ./level { Level }
import ./mill { Mill, Spin }
import ./shape { Shape, slices_per_knot }

pub const max_mills = 3
pub const max_outlines = 6

pub type Drops = Int where 1 <= it <= 6
pub type Seconds = Int where 20 <= it <= 90
pub type Name = Text where 1 <= it.char_count() <= 30
pub type Spot = Point where it.is_on_field()

pub table MillSize | radius: Int | ants: Size {
  smallest         | 70          | 100
  small            | 75          | 110
  medium           | 85          | 125
  large            | 95          | 140
  largest          | 100         | 150
}

pub data PlacedMill { center: Spot, size: MillSize, spin: Spin }

pub fn PlacedMill.mill(self) -> Mill {
  Mill { ring: Circle { center: @center, radius: @size.radius }, spin: @spin, ants: @size.ants }
}

pub const nest_radius = 42

// This is the field's diagonal. With the limit on knots, it keeps a link short.
pub const longest_outline = 1200
pub const max_knots = 31

// The eight levels' roots and puddles have radii from one of these to the other.
const least_radius = 7
pub const greatest_radius = 84

// An outline with any part on the field has no knot this far from the field's corner.
const farthest_knot = 2500

// A root or a puddle that the editor allows.
pub type Outline = Shape where is_outline(it)

fn is_outline(shape: Shape) -> Bool {
  knots = shape.knots
  if not (2 <= knots.size <= max_knots and knots.all(is_knot)) { return false }
  var length = 0
  for i in 1..knots.size {
    gap = knots[i].center.distance(knots[i - 1].center)

    // The discs between two knots have to overlap, or ants would walk through what looks solid.
    if gap > slices_per_knot * min(knots[i].radius, knots[i - 1].radius) { return false }
    length += gap
  }

  length <= longest_outline
}

fn is_knot(knot: Circle) -> Bool {
  least_radius <= knot.radius <= greatest_radius
    and -farthest_knot < knot.center.x < farthest_knot
    and -farthest_knot < knot.center.y < farthest_knot
}

pub type Mills = List<PlacedMill> where 1 <= it.size <= max_mills
pub type Outlines = List<Outline> where it.size <= max_outlines

pub data Layout {
  nest: Spot,
  mills: Mills,
  roots: Outlines,
  puddles: Outlines,
  drops: Drops,
  seconds: Seconds,
  seed: u8,
}

// One of a layout's pieces, by its place in its list.
pub type Piece = nest | mill(Int) | root(Int) | puddle(Int)

pub fn Piece.label(self) -> Text {
  match self {
    :nest => "The nest"
    :mill(index) => "Mill {index + 1}"
    :root(index) => "Root {index + 1}"
    :puddle(index) => "Puddle {index + 1}"
  }
}

pub const plain_field = Layout {
  nest: point(720, 260),
  mills: [PlacedMill { center: point(280, 400), size: :medium, spin: :clockwise }],
  roots: [],
  puddles: [],
  drops: 3,
  seconds: 45,
  seed: 1,
}

pub fn Layout.level(self, name: Name) -> Level {
  Level {
    name,
    advice: "Draw away from a ring, the way its ants are already going, and lead them home.",
    mills: @mills.map(placed => placed.mill()),
    nest: Circle { center: @nest, radius: nest_radius },
    roots: @roots.map(root => Shape { knots: root.knots }),
    puddles: @puddles.map(puddle => Shape { knots: puddle.knots }),
    drops: @drops,
    seconds: @seconds,
    seed: @seed,
  }
}

// Returns none if the level is outside the editor's limits.
pub fn layout_of(level: Level) -> Layout? {
  mills = level.mills.filter_map(placed)
  if mills.size < level.mills.size or level.nest.radius != nest_radius { return none }
  Layout {
    nest: try Spot.of(level.nest.center),
    mills: try Mills.of(mills),
    roots: try outlines_of(level.roots),
    puddles: try outlines_of(level.puddles),
    drops: try Drops.of(level.drops),
    seconds: try Seconds.of(level.seconds),
    seed: try u8.of(level.seed),
  }
}

fn placed(mill: Mill) -> PlacedMill? {
  size = try MillSize.all.first_where(it => it.radius == mill.ring.radius and it.ants == mill.ants)
  PlacedMill { center: try Spot.of(mill.ring.center), size, spin: mill.spin }
}

pub fn outlines_of(shapes: [Shape]) -> Outlines? {
  var outlines = List<Outline>()
  for it in shapes { outlines.push(try Outline.of(it)) }
  Outlines.of(outlines)
}
