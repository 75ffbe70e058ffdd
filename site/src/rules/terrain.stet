// The forest floor: where ants can walk, and where it's too wet for scent to last.
import ./geometry { Circle, Point, cell_count, field_height, field_width, middle_of, point }

// A root runs through its knots, and its thickness changes evenly from each one to the next.
pub data Root { knots: List<Circle> }

// A puddle is a few pools that overlap.
pub data Puddle { pools: List<Circle> }

pub type Ground = dry | damp | blocked

// How far the damp spreads from a puddle's edge.
pub const damp_width = 26

// The ants keep this far inside the field, so that none walks out of sight.
const verge = 10

pub type Terrain { cells: List<Ground> }
  claim @cells.size == cell_count

pub fn Terrain.new(roots: [Root], puddles: [Puddle]) -> Terrain {
  var terrain = Terrain { cells: List.filled_by(cell_count, cell => bare_ground(middle_of(cell))) }
  for pool in puddles.flat_map(puddle => puddle.pools) {
    terrain.cover(Circle { ..pool, radius: pool.radius + damp_width }, :damp)
    terrain.cover(pool, :blocked)
  }

  for slice in roots.flat_map(root => root.slices()) { terrain.cover(slice, :blocked) }

  terrain
}

fn bare_ground(place: Point) -> Ground {
  is_inside = verge <= place.x < field_width - verge and verge <= place.y < field_height - verge
  if is_inside { :dry } else { :blocked }
}

fn Terrain.cover(edit self, patch: Circle, ground: Ground) {
  for cell in patch.cells() {
    if @cells[cell] != :blocked { @cells[cell] = ground }
  }
}

pub fn Terrain.ground(self, cell: geometry.Cell) -> Ground { @cells[cell] }

pub fn Terrain.is_open(self, place: Point) -> Bool {
  place.cell() is some(cell) and @cells[cell] != :blocked
}

const slices_per_knot = 24

// The root as a row of overlapping discs along a smooth curve. They're both what stops the ants
// and what's drawn, so the two can't disagree.
pub fn Root.slices(self) -> List<Circle> {
  last = @knots.size - 1
  var slices = List<Circle>()
  for i in 0..last {
    (a, b, c, d) = (@knots[max(i - 1, 0)], @knots[i], @knots[i + 1], @knots[min(i + 2, last)])
    for step in 0..=slices_per_knot {
      x = spline(a.center.x, b.center.x, c.center.x, d.center.x, step)
      y = spline(a.center.y, b.center.y, c.center.y, d.center.y, step)
      radius = b.radius + (c.radius - b.radius) * step / slices_per_knot
      slices.push(Circle { center: point(x, y), radius })
    }
  }

  slices
}

// A Catmull-Rom curve, which goes from b to c as the steps go by.
fn spline(a: Int, b: Int, c: Int, d: Int, step: Int) -> Int {
  n = slices_per_knot
  cubic = (3 * (b - c) + d - a) * step * step * step
  square = (2 * a - 5 * b + 4 * c - d) * step * step * n
  b + (cubic + square + (c - a) * step * n * n) / (2 * n * n * n)
}
