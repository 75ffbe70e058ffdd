// What the editor draws over the scenery.
import browser

import ../rules/geometry { Circle }
import ../rules/layout { Layout, Piece, nest_radius }
import ../rules/patch { band_reach }
import ./brush { Pen, disc, fill_shape, ring }
import ./camera { Camera }
import ./guides { draw_spin, draw_word }

pub fn draw_mills(pen: Pen, camera: Camera, layout: Layout) {
  for index, placed in layout.mills {
    tint(pen, layout, :mill(index), "rgb(20 170 190 / 0.3)")
    pen.set_line_dash([7.0, 9.0])
    for lane in [-6, 0, 6] {
      ring(pen, placed.center, F64(placed.size.radius + lane), "#ffb454", 3.5)
    }

    pen.set_line_dash(List<F64>())
    draw_spin(pen, placed.mill(), 0)
    draw_word(pen, camera, "{index + 1}", placed.center, 8)
  }
}

// This also shows where a piece is being dragged, since the scenery waits for the drag to end.
pub fn draw_selection(pen: Pen, layout: Layout, piece: Piece) {
  tint(pen, layout, piece, "rgb(255 244 220 / 0.25)", grow: 4.0)
}

pub fn draw_fault(pen: Pen, layout: Layout, piece: Piece) {
  tint(pen, layout, piece, "rgb(255 60 50 / 0.7)")
}

// Colors the ground that a piece takes up.
fn tint(pen: Pen, layout: Layout, piece: Piece, color: Str, grow: F64 = 0.0) {
  match piece {
    :nest => disc(pen, F64(layout.nest.x), F64(layout.nest.y), F64(nest_radius) + grow, color)
    :mill(index) => {
      Circle { center, radius } = layout.mills[index].mill().ring
      ring(pen, center, F64(radius), color, 2.0 * (F64(band_reach) + grow))
    }
    :root(index) => fill_shape(pen, layout.roots[index], color, grow: grow)
    :puddle(index) => fill_shape(pen, layout.puddles[index], color, grow: grow)
  }
}
