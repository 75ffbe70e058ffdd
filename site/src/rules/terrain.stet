// The forest floor: where ants can walk, and where it's too wet for scent to last.
import ./geometry { Cell, Circle, Point, cell_count, field_height, field_width, is_near, middle_of }
import ./shape { Shape }

pub type Ground = dry | damp | blocked

// How far the damp spreads from a puddle's edge.
pub const damp_width = 26

// The ants keep this far inside the field, so that none walks out of sight.
pub const verge = 10

pub type Terrain { cells: List<Ground> }
  claim @cells.size == cell_count

pub fn Terrain.new(roots: [Shape], puddles: [Shape]) -> Terrain {
  claim every cell: Cell {
    result.ground(cell) == ground_of(cell, discs_of(roots), discs_of(puddles))
  }

  (wood, pools) = (discs_of(roots), discs_of(puddles))
  var terrain = Terrain { cells: List.filled_by(cell_count, cell => bare_ground(middle_of(cell))) }
  for done, pool in pools {
    invariant every cell: Cell { terrain.ground(cell) == ground_of(cell, [], pools[..done]) }

    terrain.cover(Circle { ..pool, radius: pool.radius + damp_width }, :damp)
    terrain.cover(pool, :blocked)
  }

  for done, slice in wood {
    invariant every cell: Cell { terrain.ground(cell) == ground_of(cell, wood[..done], pools) }

    terrain.cover(slice, :blocked)
  }

  terrain
}

pub fn discs_of(shapes: [Shape]) -> List<Circle> {
  // Every disc that's drawn stops the ants, and no other does.
  claim every disc: Circle {
    result.has(disc) == any it in shapes { it.slices().has(disc) }
  }

  shapes.flat_map(it => it.slices())
}

// Ground is blocked just where there's a root, a puddle or the edge, and damp just round a puddle.
pub spec fn ground_of(cell: Cell, wood: [Circle], pools: [Circle]) -> Ground {
  if is_at_edge(cell) or is_under(wood, 0, cell) or is_under(pools, 0, cell) { return :blocked }
  if is_under(pools, 26, cell) { :damp } else { :dry }
}

spec fn is_at_edge(cell: Cell) -> Bool {
  not (10 <= middle_of(cell).x < 950 and 10 <= middle_of(cell).y < 710)
}

spec fn is_under(discs: [Circle], margin: Int, cell: Cell) -> Bool {
  any disc in discs { is_near(middle_of(cell), disc.radius + margin, disc.center) }
}

fn bare_ground(place: Point) -> Ground {
  is_inside = verge <= place.x < field_width - verge and verge <= place.y < field_height - verge
  if is_inside { :dry } else { :blocked }
}

fn Terrain.cover(edit self, patch: Circle, ground: Ground) {
  claim every cell: Cell {
    is_covered =
      old @ground(cell) != :blocked and is_near(middle_of(cell), patch.radius, patch.center)
    @ground(cell) == if is_covered { ground } else { old @ground(cell) }
  }

  cells = patch.cells()
  for done, cell in cells {
    invariant every other: Cell {
      is_covered = old @ground(other) != :blocked and cells[..done].has(other)
      @ground(other) == if is_covered { ground } else { old @ground(other) }
    }

    if @cells[cell] != :blocked { @cells[cell] = ground }
  }
}

pub fn Terrain.ground(self, cell: Cell) -> Ground { @cells[cell] }

pub fn Terrain.is_open(self, place: Point) -> Bool {
  // Ants can walk on any ground that's dry or damp, and nowhere else.
  claim result == (place.cell() is some(cell) and @ground(cell) is :dry | :damp)

  place.cell() is some(cell) and @cells[cell] != :blocked
}
