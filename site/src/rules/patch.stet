// Ground in the shape of a disc or a band, and whether two such patches touch.
import ./geometry { Circle, Point, field_height, field_width, squared_gap }
import ./terrain { verge }

part proofs/patch

// The ground that's from `inner` to `outer` units from its center.
pub data Patch { center: Point, inner: Int, outer: Int }

pub spec fn Patch.has(self, place: Point) -> Bool {
  @inner >= 0 and @outer >= 0 and @inner * @inner <= squared_gap(place, @center) <= @outer * @outer
}

pub fn disc(circle: Circle) -> Patch {
  Patch { center: circle.center, inner: 0, outer: circle.radius }
}

pub const band_reach = 16

pub fn band(ring: Circle) -> Patch {
  Patch { center: ring.center, inner: ring.radius - band_reach, outer: ring.radius + band_reach }
}

pub fn Patch.touches(self, other: Patch) -> Bool {
  claim every place: Point {
    if @has(place) and other.has(place) { result }
  } by {
    if @has(place) and other.has(place) {
      shared_place_bounds_gap(self, other, place)
      shared_place_bounds_gap(other, self, place)
    }
  }

  @center.is_within(@outer + other.outer, other.center)
    and not @surrounds(other)
    and not other.surrounds(self)
}

// Whether the other is wholly inside this one's hole.
fn Patch.surrounds(self, other: Patch) -> Bool {
  room = @inner - other.outer
  room > 0 and @center.squared_distance(other.center) < room * room
}

pub fn Patch.touches_edge(self) -> Bool {
  claim every place: Point {
    if @has(place) and not result { 10 <= place.x < 950 and 10 <= place.y < 710 }
  }

  reach = @outer + verge
  not (reach <= @center.x < field_width - reach and reach <= @center.y < field_height - reach)
}
