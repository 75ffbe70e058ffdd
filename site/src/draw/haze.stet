// The scent, as a glow. It's painted a pixel to a cell, and the browser smooths it as it enlarges
// it.
import browser

import ../rules/geometry { Circle, cell_count, columns, field_height, field_width, rows }
import ../rules/scent { max_strength }
import ../rules/world { World, nest_halo }
import ./brush { Pen }

const shades = 255

// A square root lets a lone ant's trail show beside a highway.
const opacities: List<u8> = List.filled_by(shades + 1, shade => {
  u8(((F64(shade) / F64(shades)).sqrt() * 150.0).to_int_clamped(0, 255))
})

pub type Haze { pen: Pen, image: ImageData }

pub fn Haze.new() -> Haze? {
  canvas = document.create_element("canvas")
  canvas.width = columns
  canvas.height = rows
  pen = try canvas.get_context("2d")
  Haze { pen, image: pen.create_image_data(columns, rows) }
}

pub fn Haze.draw(self, pen: Pen, world: World) {
  scent = world.scent
  @image.data.update(pixels => {
    for cell in 0..cell_count {
      shade = scent.strength(cell) * shades / max_strength
      pixels[cell * 4] = 20
      pixels[cell * 4 + 1] = u8(140 + shade / 5)
      pixels[cell * 4 + 2] = 190
      pixels[cell * 4 + 3] = opacities[shade]
    }
  })

  @pen.put_image_data(@image, 0, 0)
  pen.draw_image(@pen.canvas, 0, 0, field_width, field_height)
  clear_nest(pen, world.nest)
}

// The nest's own scent would hide it, so that's thinned to a halo.
fn clear_nest(pen: Pen, nest: Circle) {
  (x, y, reach) = (nest.center.x, nest.center.y, nest.radius + nest_halo + 8)
  eraser = pen.create_radial_gradient(x, y, reach / 2, x, y, reach)
  eraser.add_color_stop(0, "black")
  eraser.add_color_stop(0.7, "rgb(0 0 0 / 0.7)")
  eraser.add_color_stop(1, "transparent")
  pen.global_composite_operation = :destination_out
  pen.fill_style = eraser
  pen.fill_rect(x - reach, y - reach, reach * 2, reach * 2)
  pen.global_composite_operation = :source_over
}
