// The forest floor: where ants can walk, and where it's too wet for scent to last.
import ./geometry { Cell, Circle, Point, cell_count, field_height, field_width, middle_of }
import ./shape { Shape }

pub type Ground = dry | damp | blocked

// How far the damp spreads from a puddle's edge.
pub const damp_width = 26

// The ants keep this far inside the field, so that none walks out of sight.
const verge = 10

pub type Terrain { cells: List<Ground> }
  claim @cells.size == cell_count

pub fn Terrain.new(roots: [Shape], puddles: [Shape]) -> Terrain {
  var terrain = Terrain { cells: List.filled_by(cell_count, cell => bare_ground(middle_of(cell))) }
  for pool in puddles.flat_map(puddle => puddle.slices()) {
    terrain.cover(Circle { ..pool, radius: pool.radius + damp_width }, :damp)
    terrain.cover(pool, :blocked)
  }

  for slice in roots.flat_map(root => root.slices()) { terrain.cover(slice, :blocked) }

  terrain
}

fn bare_ground(place: Point) -> Ground {
  is_inside = verge <= place.x < field_width - verge and verge <= place.y < field_height - verge
  if is_inside { :dry } else { :blocked }
}

fn Terrain.cover(edit self, patch: Circle, ground: Ground) {
  for cell in patch.cells() {
    if @cells[cell] != :blocked { @cells[cell] = ground }
  }
}

pub fn Terrain.ground(self, cell: Cell) -> Ground { @cells[cell] }

pub fn Terrain.is_open(self, place: Point) -> Bool {
  place.cell() is some(cell) and @cells[cell] != :blocked
}
