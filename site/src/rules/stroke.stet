// A stroke is a short row of dabs of scent. One drop makes one stroke.
import ./geometry { Point, is_near, point }

pub const dabs_per_stroke = 26
pub const dab_spacing = 8

// A gesture has to be this long before it costs a drop, so that a stray click is free.
pub const shortest_stroke = 2 * dab_spacing

// Which dab of its stroke this is. A stroke begins with step 0.
pub type Step = Int where 0 <= it < dabs_per_stroke

pub data Dab { tick: Int, place: Point, step: Step }

pub fn Dab.begins_stroke(self) -> Bool { @step == 0 }

// Dabs are on whole units, so the gap between two can be a little over the spacing.
pub fn Dab.follows(self, previous: Dab) -> Bool {
  claim result == (@step == previous.step + 1 and is_near(@place, 9, previous.place))

  @step == previous.step + 1 and @place.is_within(dab_spacing + 1, previous.place)
}

// Where the next dab goes as a stroke heads for `target`, or none if that's too near.
pub fn toward(from: Point, target: Point) -> Point? {
  // The distance is in sixteenths, since a whole number would be too rough for a short one.
  distance = (from.squared_distance(target) * 256).isqrt()
  if distance < dab_spacing * 16 { return none }
  point(from.x + share(target.x - from.x, distance), from.y + share(target.y - from.y, distance))
}

// The part of an offset that one spacing covers, to the nearest unit.
fn share(offset: Int, distance: Int) -> Int {
  (offset * dab_spacing * 32 + distance).floor_div(distance * 2)
}
