// The ring that a round starts with: ants nose to tail, on the trail that they've worn.
import random { Rng }

import ./ant { Ant, seed_modulus, widest_lane }
import ./geometry { Cell, Circle, Heading, direction, full_turn, grains, middle_of, turned }
import ./scent { Scent, max_strength }

pub type Spin = clockwise | counterclockwise

pub data Mill { ring: Circle, spin: Spin, ants: Size }

// The ant at one place in the ring.
pub fn Mill.ant(self, index: Int, id: Int, edit rng: Rng) -> Ant {
  bearing = turned(0, index * full_turn / @ants)
  outward = direction(bearing)
  lane = rng.between(-widest_lane, widest_lane)
  (quarter_turn, radius) = match @spin {
    :clockwise => (full_turn / 4, @ring.radius + lane)
    :counterclockwise => (-full_turn / 4, @ring.radius - lane)
  }

  Ant {
    id,
    x: @ring.center.x * grains + outward.x * radius,
    y: @ring.center.y * grains + outward.y * radius,
    heading: turned(bearing, quarter_turn),
    lane,
    seed: 1 + rng.below(seed_modulus - 1),
  }
}

const half_width = 16

// Lays about as much scent as the mill's own ants would keep up.
pub fn Mill.wear_trail(self, edit scent: Scent) {
  claim every cell: Cell {
    @is_beside(cell) or scent.strength(cell) == old scent.strength(cell)
  }

  peak = min(@ants * 38_000 / @ring.radius, max_strength)
  for cell in Circle { ..@ring, radius: @ring.radius + half_width }.cells() {
    off_center = (middle_of(cell).distance(@ring.center) - @ring.radius).abs()
    if off_center < half_width {
      scent.add(cell, peak * (half_width - off_center) / half_width)
    }
  }
}

pub spec fn Mill.is_beside(self, cell: Cell) -> Bool {
  (middle_of(cell).distance(@ring.center) - @ring.radius).abs() < 16
}
