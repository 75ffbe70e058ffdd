// How the field fits a canvas. On one that's taller than it's wide, the field lies on its side.
import browser

import ../rules/geometry { Point, field_height, field_width, point }

// The canvas's size, in pixels.
pub data Camera { width: F64, height: F64 }

pub fn Camera.is_turned(self) -> Bool { @height > @width }

fn Camera.scale(self) -> F64 { max(@width, @height) / F64(field_width) }

// The place on the field that's under a pixel.
pub fn Camera.place_at(self, x: F64, y: F64) -> Point {
  // A stroke can begin anywhere on the canvas, whatever its size and whichever way it's turned.
  claim if 0.0 <= x < @width and 0.0 <= y < @height { result.is_on_field() }

  (across, down) = (nearest(x / @scale()), nearest(y / @scale()))
  place = if @is_turned() { point(down, field_height - across) } else { point(across, down) }

  // Rounding can take a pixel at the edge just off the field.
  if 0.0 <= x < @width and 0.0 <= y < @height { place.nearest_on_field() } else { place }
}

fn nearest(units: F64) -> Int { units.round().to_int_clamped(-10_000, 10_000) }

// Wipes the canvas, and sets its pen to draw in the field's units.
pub fn Camera.aim(self, pen: CanvasRenderingContext2D) {
  pen.reset_transform()
  pen.clear_rect(0, 0, @width, @height)
  if @is_turned() {
    pen.set_transform(0, @scale(), -@scale(), 0, @width, 0)
  } else {
    pen.scale(@scale(), @scale())
  }

  pen.line_cap = :round
  pen.line_join = :round
}

pub fn camera_for(canvas: HTMLCanvasElement) -> Camera {
  Camera { width: F64(canvas.width), height: F64(canvas.height) }
}

// Gives a canvas as many pixels as it covers on the screen, up to two to each of the page's.
pub fn sharpen(canvas: HTMLCanvasElement) {
  density = min(window.device_pixel_ratio, 2.0)
  canvas.width = max((F64(canvas.client_width) * density).round(), 1.0)
  canvas.height = max((F64(canvas.client_height) * density).round(), 1.0)
}

expect Camera { width: 480.0, height: 360.0 }.place_at(100.0, 50.0) == point(200, 100)
expect Camera { width: 360.0, height: 480.0 }.place_at(100.0, 50.0) == point(100, 520)
