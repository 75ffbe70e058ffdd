// A stroke is a short row of dabs of scent. One drop makes one stroke.
import ./geometry { Point, is_near, point, squared_gap }

part proofs/stroke

pub const dabs_per_stroke = 26
pub const dab_spacing = 8

// A gesture has to be this long before it costs a drop, so that a stray click is free.
pub const shortest_stroke = 2 * dab_spacing

// Which dab of its stroke this is. A stroke begins with step 0.
pub type Step = Int where 0 <= it < dabs_per_stroke

pub data Dab { tick: Int, place: Point, step: Step }

pub fn Dab.begins_stroke(self) -> Bool { @step == 0 }

// Dabs are on whole units, so the gap between two can be a little over the spacing.
pub fn Dab.follows(self, previous: Dab) -> Bool {
  claim result == (@step == previous.step + 1 and is_near(@place, 9, previous.place))

  @step == previous.step + 1 and @place.is_within(dab_spacing + 1, previous.place)
}

// Where the next dab goes as a stroke heads for `target`, or none if that's too near.
pub fn toward(from: Point, target: Point) -> Point? {
  // Unless the target is less than a spacing away, the next dab is close by, and nearer to it.
  claim (result is none) == (squared_gap(from, target) < 8 * 8)
  claim if result is some(place) {
    is_near(place, 9, from) and squared_gap(place, target) < squared_gap(from, target)
  }

  // The distance is in sixteenths, since a whole number would be too rough for a short one.
  distance = (from.squared_distance(target) * 256).isqrt()
  if distance < dab_spacing * 16 { return none }
  (across, down) = (target.x - from.x, target.y - from.y)
  (x, y) = (share(across, distance), share(down, distance))
  proof is_one_spacing_nearer(across, down, distance, x, y)
  point(from.x + x, from.y + y)
}

// The part of an offset that one spacing covers, to the nearest unit.
fn share(offset: Int, distance: Int) -> Int {
  claim if distance > 0 { is_share(result, offset, distance) }

  (offset * dab_spacing * 32 + distance).floor_div(distance * 2)
}

spec fn is_share(part: Int, offset: Int, distance: Int) -> Bool {
  distance * (2 * part - 1) <= 256 * offset < distance * (2 * part + 1)
}
