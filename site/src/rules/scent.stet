// The scent on the ground. A cell holds only a strength, so nothing can tell who laid it.
import ./geometry { Cell, Circle, Point, cell_count }
import ./terrain { Ground, Terrain }

pub const max_strength = 60_000

pub type Strength = Int where 0 <= it <= max_strength

pub type Scent { cells: List<Strength> }
  claim @cells.size == cell_count

pub fn Scent.new() -> Scent { Scent { cells: List.filled(cell_count, 0) } }

pub fn Scent.strength(self, cell: Cell) -> Strength { @cells[cell] }

pub fn Scent.at(self, place: Point) -> Strength {
  if place.cell() is some(cell) { @cells[cell] } else { 0 }
}

// Ants and the player both lay scent by this.
pub fn Scent.add(edit self, cell: Cell, amount: Strength) {
  claim @strength(cell) == min(old @strength(cell) + amount, max_strength)
  claim every other: Cell { other == cell or @strength(other) == old @strength(other) }

  @cells[cell] = min(@cells[cell] + amount, max_strength)
}

// Lays `amount` at the middle of a spot, and less toward its rim.
pub fn Scent.spread(edit self, spot: Circle, amount: Strength) {
  reach = spot.radius + 2
  for cell in spot.cells() {
    distance = geometry.middle_of(cell).distance(spot.center)
    @add(cell, amount * (reach - distance) / reach)
  }
}

// Each tick takes one part in this many. On dry ground, scent halves in about five seconds.
table lifetime(ground: Ground) -> Int {
  :dry     => 240
  :damp    => 70
  :blocked => 1
}

pub fn Scent.fade(edit self, terrain: Terrain) {
  // Scent that nobody renews always gets weaker, until it's gone.
  claim every cell: Cell {
    @strength(cell) == 0 or @strength(cell) < old @strength(cell)
  }

  for cell in 0..cell_count {
    strength = @cells[cell]
    if strength > 0 {
      @cells[cell] = strength - strength.ceil_div(lifetime(terrain.ground(cell)))
    }
  }
}
