// The scent on the ground. A cell holds only a strength, so nothing can tell who laid it.
import ./geometry { Cell, Circle, Point, cell_count, is_near, middle_of }
import ./terrain { Ground, Terrain }

pub const max_strength = 60_000

pub type Strength = Int where 0 <= it <= max_strength

pub type Scent { cells: List<Strength> }
  claim @cells.size == cell_count

pub fn Scent.new() -> Scent { Scent { cells: List.filled(cell_count, 0) } }

pub fn Scent.strength(self, cell: Cell) -> Strength { @cells[cell] }

pub fn Scent.at(self, place: Point) -> Strength {
  // An ant smells just what's been laid and hasn't faded.
  claim result == if place.cell() is some(cell) { @strength(cell) } else { 0 }

  if place.cell() is some(cell) { @cells[cell] } else { 0 }
}

// Ants and the player both lay scent by this.
pub fn Scent.add(edit self, cell: Cell, amount: Strength) {
  claim @strength(cell) == min(old @strength(cell) + amount, max_strength)
  claim every other: Cell { other == cell or @strength(other) == old @strength(other) }

  @cells[cell] = min(@cells[cell] + amount, max_strength)
}

// Lays `amount` at the middle of a spot, and less toward its rim.
pub fn Scent.spread(edit self, spot: Circle, amount: Strength) {
  claim every cell: Cell {
    @strength(cell)
      == min(old @strength(cell) + share(spot.center, spot.radius, amount, cell), max_strength)
  }

  reach = spot.radius + 2
  cells = spot.cells()
  for done, cell in cells {
    invariant every other: Cell {
      @strength(other)
        == if cells[..done].has(other) {
          min(old @strength(other) + share(spot.center, spot.radius, amount, other), max_strength)
        } else {
          old @strength(other)
        }
    }

    distance = middle_of(cell).distance(spot.center)
    @add(cell, amount * (reach - distance) / reach)
  }
}

// How much of a spot's scent falls on one cell.
pub spec fn share(center: Point, radius: Int, amount: Int, cell: Cell) -> Int {
  claim if amount >= 0 { 0 <= result <= amount }

  if radius < 0 or not is_near(middle_of(cell), radius, center) { return 0 }
  amount * (radius + 2 - middle_of(cell).distance(center)) / (radius + 2)
}

// Each tick takes one part in this many. On dry ground, scent halves in about five seconds.
table lifetime(ground: Ground) -> Int {
  :dry     => 240
  :damp    => 70
  :blocked => 1
}

pub fn Scent.fade(edit self, terrain: Terrain) {
  claim every cell: Cell {
    @strength(cell) == faded(old @strength(cell), terrain.ground(cell))
  }

  // Scent that nobody renews always gets weaker, until it's gone.
  claim every cell: Cell {
    @strength(cell) == 0 or @strength(cell) < old @strength(cell)
  }

  for cell in 0..cell_count {
    strength = @cells[cell]
    if strength > 0 {
      @cells[cell] = strength - strength.ceil_div(lifetime(terrain.ground(cell)))
    }
  }
}

// What a tick leaves of some scent.
pub spec fn faded(strength: Int, ground: Ground) -> Int {
  match ground {
    :dry => strength * 239 / 240
    :damp => strength * 69 / 70
    :blocked => 0
  }
}
