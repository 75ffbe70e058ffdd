// What stops a made level from being played.
import ./geometry { Circle }
import ./layout { Layout, Piece, PlacedMill, nest_radius }
import ./patch { Patch, band, disc }
import ./shape { Shape }

// `other` is none if it's the field's edge that the piece touches.
pub data Fault { piece: Piece, other: Piece? }

pub fn Fault.reason(self) -> Text {
  "{@piece.label()} touches {@other?.label().lower_ascii() else "the edge"}."
}

pub fn is_playable(layout: Layout) -> Bool { faults_of(layout).is_empty() }

// The nest and each mill get one fault at most.
pub fn faults_of(layout: Layout) -> List<Fault> {
  var faults = List<Fault>()
  if ground_fault(layout, :nest, nest_of(layout)) is some(fault) { faults.push(fault) }
  for index in 0..layout.mills.size {
    if mill_fault(layout, index) is some(fault) { faults.push(fault) }
  }

  faults
}

fn mill_fault(layout: Layout, index: Int) -> Fault? {
  (piece, own) = (Piece.mill(index), band_of(layout.mills[index]))
  if own.touches(nest_of(layout)) { return Fault { piece, other: :nest } }
  for i, mill in layout.mills {
    if i != index and own.touches(band_of(mill)) { return Fault { piece, other: :mill(i) } }
  }

  ground_fault(layout, piece, own)
}

fn ground_fault(layout: Layout, piece: Piece, ground: Patch) -> Fault? {
  if ground.touches_edge() { return Fault { piece, other: none } }
  for i, root in layout.roots {
    if is_touching(root, ground) { return Fault { piece, other: :root(i) } }
  }

  for i, puddle in layout.puddles {
    if is_touching(puddle, ground) { return Fault { piece, other: :puddle(i) } }
  }

  none
}

pub fn is_touching(shape: Shape, ground: Patch) -> Bool {
  shape.slices().any(slice => ground.touches(disc(slice)))
}

pub fn nest_of(layout: Layout) -> Patch {
  disc(Circle { center: layout.nest, radius: nest_radius })
}

pub fn band_of(mill: PlacedMill) -> Patch { band(mill.mill().ring) }
