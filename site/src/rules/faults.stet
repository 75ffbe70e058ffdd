// What stops a made level from being played.
import ./geometry { Circle, Point, is_near, squared_gap }
import ./layout { Layout, Piece, PlacedMill, nest_radius }
import ./patch { Patch, band, disc }
import ./shape { Shape }

// `other` is none if it's the field's edge that the piece touches.
pub data Fault { piece: Piece, other: Piece? }

fn Fault.reason(self) -> Text {
  "{@piece.label()} touches {@other?.label().lower_ascii() else "the edge"}."
}

// Two mills that touch each other are both at fault, but that's only said once.
pub fn reasons_for(faults: [Fault]) -> List<Text> {
  var reasons = List<Text>()
  for i, fault in faults {
    is_said = faults[..i].any(said => said.piece == fault.other and said.other == fault.piece)
    if not is_said { reasons.push(fault.reason()) }
  }

  reasons
}

pub fn is_playable(layout: Layout) -> Bool {
  claim every place: Point {
    if result { is_unshared(layout, place) }
  }

  faults_of(layout).is_empty()
}

// Blocked ground isn't in the nest, and what's in a band isn't blocked, or in the nest or another
// band.
spec fn is_unshared(layout: Layout, place: Point) -> Bool {
  not (is_near(place, 42, layout.nest) and is_blocked(layout, place))
    and every i in 0..layout.mills.size { is_unshared_by_band(layout, i, place) }
}

spec fn is_unshared_by_band(layout: Layout, index: Int, place: Point) -> Bool {
  if not is_in_band(layout.mills[index], place) { return true }
  not is_blocked(layout, place)
    and not is_near(place, 42, layout.nest)
    and every i, other in layout.mills { i == index or not is_in_band(other, place) }
}

spec fn is_blocked(layout: Layout, place: Point) -> Bool {
  not (10 <= place.x < 950 and 10 <= place.y < 710)
    or (any root in layout.roots { covers(root, place) })
    or (any puddle in layout.puddles { covers(puddle, place) })
}

spec fn covers(shape: Shape, place: Point) -> Bool {
  any slice in shape.slices() {
    slice.radius >= 0 and is_near(place, slice.radius, slice.center)
  }
}

spec fn is_in_band(mill: PlacedMill, place: Point) -> Bool {
  (inner, outer) = (mill.size.radius - 16, mill.size.radius + 16)
  inner * inner <= squared_gap(place, mill.center) <= outer * outer
}

// The nest and each mill get one fault at most.
pub fn faults_of(layout: Layout) -> List<Fault> {
  claim every place: Point {
    if result.is_empty() { is_unshared(layout, place) }
  }

  var faults = List<Fault>()
  if ground_fault(layout, :nest, nest_of(layout)) is some(fault) { faults.push(fault) }
  for index in 0..layout.mills.size {
    if mill_fault(layout, index) is some(fault) { faults.push(fault) }
  }

  faults
}

fn mill_fault(layout: Layout, index: Int) -> Fault? {
  claim every place: Point {
    if result is none { is_unshared_by_band(layout, index, place) }
  }

  (piece, own) = (Piece.mill(index), band_of(layout.mills[index]))
  if own.touches(nest_of(layout)) { return Fault { piece, other: :nest } }
  for i, mill in layout.mills {
    if i != index and own.touches(band_of(mill)) { return Fault { piece, other: :mill(i) } }
  }

  ground_fault(layout, piece, own)
}

fn ground_fault(layout: Layout, piece: Piece, ground: Patch) -> Fault? {
  claim every place: Point {
    if result is none and ground.has(place) { not is_blocked(layout, place) }
  }

  if ground.touches_edge() { return Fault { piece, other: none } }
  for i, root in layout.roots {
    if is_touching(root, ground) { return Fault { piece, other: :root(i) } }
  }

  for i, puddle in layout.puddles {
    if is_touching(puddle, ground) { return Fault { piece, other: :puddle(i) } }
  }

  none
}

pub fn is_touching(shape: Shape, ground: Patch) -> Bool {
  claim every place: Point {
    if ground.has(place) and covers(shape, place) { result }
  }

  shape.slices().any(slice => ground.touches(disc(slice)))
}

pub fn nest_of(layout: Layout) -> Patch {
  claim every place: Point { result.has(place) == is_near(place, 42, layout.nest) }

  disc(Circle { center: layout.nest, radius: nest_radius })
}

pub fn band_of(mill: PlacedMill) -> Patch {
  claim every place: Point { result.has(place) == is_in_band(mill, place) }

  band(mill.mill().ring)
}
