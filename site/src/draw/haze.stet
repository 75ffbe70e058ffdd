// The scent, as a glow. It's painted a pixel to a cell, and the browser smooths it as it enlarges
// it.
import browser

import ../rules/geometry { cell_count, columns, field_height, field_width, rows }
import ../rules/scent { Scent, max_strength }
import ./brush { Pen }

const shades = 255

// A square root lets a lone ant's trail show beside a highway.
const opacities: List<u8> = List.filled_by(shades + 1, shade => {
  u8(((F64(shade) / F64(shades)).sqrt() * 150.0).to_int_clamped(0, 255))
})

pub type Haze { pen: Pen, image: ImageData }

pub fn Haze.new() -> Haze? {
  canvas = document.create_element("canvas")
  canvas.width = columns
  canvas.height = rows
  pen = try canvas.get_context("2d")
  Haze { pen, image: pen.create_image_data(columns, rows) }
}

pub fn Haze.draw(self, pen: Pen, scent: Scent) {
  @image.data.update(pixels => {
    for cell in 0..cell_count {
      shade = scent.strength(cell) * shades / max_strength
      pixels[cell * 4] = 20
      pixels[cell * 4 + 1] = u8(140 + shade / 5)
      pixels[cell * 4 + 2] = 190
      pixels[cell * 4 + 3] = opacities[shade]
    }
  })

  @pen.put_image_data(@image, 0, 0)
  pen.draw_image(@pen.canvas, 0, 0, field_width, field_height)
}
