// What a drag does to a layout.
import ./faults { band_of, is_touching, nest_of }
import ./geometry { Circle, Point, point }
import ./layout { Layout, Outline, Piece, PlacedMill, Spot, max_mills, max_outlines }
import ./patch { disc }
import ./shape { Shape }
import ./sketch { Sketch, Thickness }

pub type Tool = move | mill | root | puddle

pub fn has_room(layout: Layout, tool: Tool) -> Bool {
  match tool {
    :move => true
    :mill => layout.mills.size < max_mills
    :root => layout.roots.size < max_outlines
    :puddle => layout.puddles.size < max_outlines
  }
}

// A piece can be picked from this far off, since a finger is wider than a root's tip.
const slack = 14

// Of two pieces in one place, this is the one that's drawn on top.
pub fn piece_at(layout: Layout, place: Point) -> Piece? {
  piece_within(layout, Circle { center: place, radius: 0 })
    else piece_within(layout, Circle { center: place, radius: slack })
    else layout.mills.find_last_where(it => it.mill().ring.has(place)).map(i => Piece.mill(i))
}

fn piece_within(layout: Layout, area: Circle) -> Piece? {
  spot = disc(area)
  if nest_of(layout).touches(spot) { return :nest }
  if layout.mills.find_last_where(it => band_of(it).touches(spot)) is some(i) { return :mill(i) }
  if layout.roots.find_where(it => is_touching(it, spot)) is some(i) { return :root(i) }
  layout.puddles.find_last_where(it => is_touching(it, spot)).map(i => Piece.puddle(i))
}

// A drag that's under way. Nothing is changed until it's applied.
pub type Drag { tool: Tool, from: Spot, to: Point, sketch: Sketch }

pub fn Drag.new(tool: Tool, from: Spot, thickness: Thickness) -> Drag {
  Drag { tool, from, to: from, sketch: Sketch(from, thickness) }
}

pub fn Drag.extend(edit self, target: Point) {
  @to = target
  @sketch.extend(target)
}

// Returns the piece that was moved or added, if any was.
pub fn Drag.apply(self, edit layout: Layout) -> Piece? {
  if not has_room(layout, @tool) { return none }
  match @tool {
    :move => {
      piece = try piece_at(layout, @from)
      match piece {
        :nest => layout.nest = @carried(layout.nest)
        :mill(i) => layout.mills[i].center = @carried(layout.mills[i].center)
        :root(i) => layout.roots[i] = @carried_outline(layout.roots[i])
        :puddle(i) => layout.puddles[i] = @carried_outline(layout.puddles[i])
      }

      piece
    }
    :mill => {
      layout.mills.push(PlacedMill { center: @carried(@from), size: :medium, spin: :clockwise })
      :mill(layout.mills.size - 1)
    }
    :root => {
      layout.roots.push(try @sketch.root())
      :root(layout.roots.size - 1)
    }
    :puddle => {
      layout.puddles.push(try @sketch.puddle())
      :puddle(layout.puddles.size - 1)
    }
  }
}

// A place moves as far as the pointer has, but stays on the field, so that no piece gets lost.
fn Drag.carried(self, place: Point) -> Spot {
  point(place.x + @to.x - @from.x, place.y + @to.y - @from.y).nearest_on_field()
}

// It's the part that's held that stays on the field.
fn Drag.carried_outline(self, outline: Outline) -> Outline {
  nearest = outline.slices().min_by(it => it.center.squared_distance(@from))
    else panic("an outline has two knots")
  held = nearest.center.nearest_on_field()
  moved = @carried(held)
  Shape {
    knots: outline.knots.map(knot => {
      Circle {
        ..knot,
        center: point(knot.center.x + moved.x - held.x, knot.center.y + moved.y - held.y),
      }
    }),
  }
}

pub fn can_remove(layout: Layout, piece: Piece) -> Bool {
  match piece {
    :nest => false
    :mill(_) => layout.mills.size > 1
    :root(_) | :puddle(_) => true
  }
}

pub fn remove(edit layout: Layout, piece: Piece) {
  require can_remove(layout, piece)

  match piece {
    :nest => never
    :mill(i) => layout.mills.remove(i)
    :root(i) => layout.roots.remove(i)
    :puddle(i) => layout.puddles.remove(i)
  }
}
