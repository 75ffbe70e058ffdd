import ./fixtures { ring_copy }
import ./shape { shape }

fn drag(edit layout: Layout, tool: Tool, from: Spot, to: Point) -> Piece? {
  var gesture = Drag(tool, from, 60)
  gesture.extend(to)
  gesture.apply(edit layout)
}

test "a mill is picked by its band or its middle, but not through a piece that's on or in it" {
  var layout = ring_copy()
  expect piece_at(layout, point(330, 400)) == :mill(0)
    and piece_at(layout, point(430, 400)) == :mill(0)
  expect piece_at(layout, point(412, 130)) == :root(0) and piece_at(layout, point(560, 400)) is none

  expect drag(edit layout, :puddle, point(320, 400), point(340, 400)) == :puddle(1)
  expect drag(edit layout, :move, point(690, 250), point(430, 400)) == :nest
  expect piece_at(layout, point(330, 400)) == :puddle(1)
    and piece_at(layout, point(430, 400)) == :nest
}

test "a drag moves one piece as far as the pointer goes, from wherever it's held" {
  var layout = ring_copy()
  _ = drag(edit layout, :move, point(100, 600), point(130, 580))
  expect layout
    == Layout { ..ring_copy(), puddles: [shape([(120, 590, 38), (180, 615, 44), (245, 620, 28)])] }
  _ = drag(edit layout, :move, point(430, 400), point(200, 400))
  expect layout.mills[0].center == point(100, 400)
}

test "a level takes three mills, six roots and six puddles, and keeps its nest and its last mill" {
  var layout = ring_copy()
  for tool in [Tool.mill, :root, :puddle] {
    for i in 0..7 {
      _ = drag(edit layout, tool, point(500, 100), point(600, 100 + i))
    }
  }

  expect (layout.mills.size, layout.roots.size, layout.puddles.size) == (3, 6, 6)
  remove(edit layout, :mill(1))
  remove(edit layout, :mill(0))
  expect layout.mills.map(mill => mill.center.y) == [101]
  expect not can_remove(layout, :mill(0)) and not can_remove(layout, :nest)
}

test "a drag that ends where it began changes nothing" (x: u8, y: u8) {
  var layout = ring_copy()
  place = point(Int(x) * 959 / 255, Int(y) * 719 / 255)
  _ = drag(edit layout, :move, place, place)
  expect layout == ring_copy()
}

test "however far a root is flung, some of it is still on the field" (flings: [(u8, i16, i16); 4]) {
  var layout = ring_copy()
  _ = drag(edit layout, :root, point(0, 0), point(960, 720))
  for (part, x, y) in flings {
    showing = layout.roots[2].slices().filter(slice => slice.center.is_on_field())
    _ = drag(edit layout, :move, showing[part * showing.size / 256].center, point(x, y))
    expect layout.roots[2].slices().any(slice => slice.center.is_on_field())
  }
}
