// Ground in the shape of a disc or a band, and whether two such patches touch.
import ./geometry { Circle, Point, field_height, field_width }
import ./terrain { verge }

// The ground that's from `inner` to `outer` units from its center.
pub data Patch { center: Point, inner: Int, outer: Int }

pub fn disc(circle: Circle) -> Patch {
  Patch { center: circle.center, inner: 0, outer: circle.radius }
}

pub const band_reach = 16

pub fn band(ring: Circle) -> Patch {
  Patch { center: ring.center, inner: ring.radius - band_reach, outer: ring.radius + band_reach }
}

pub fn Patch.touches(self, other: Patch) -> Bool {
  @center.is_within(@outer + other.outer, other.center)
    and not @surrounds(other)
    and not other.surrounds(self)
}

// Whether the other is wholly inside this one's hole.
fn Patch.surrounds(self, other: Patch) -> Bool {
  room = @inner - other.outer
  room > 0 and @center.squared_distance(other.center) < room * room
}

pub fn Patch.touches_edge(self) -> Bool {
  reach = @outer + verge
  not (reach <= @center.x < field_width - reach and reach <= @center.y < field_height - reach)
}
