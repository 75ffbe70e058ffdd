// The few kinds of mark that the drawings are made of.
import browser
import math { tau }

import ../rules/geometry { Circle, Point }
import ../rules/shape { Shape }

pub type Pen = CanvasRenderingContext2D

pub fn disc(pen: Pen, x: F64, y: F64, radius: F64, color: Str) {
  pen.fill_style = color
  pen.begin_path()
  pen.arc(x, y, radius, 0, tau)
  pen.fill()
}

pub fn ring(pen: Pen, center: Point, radius: F64, color: Str, width: F64) {
  pen.stroke_style = color
  pen.line_width = width
  pen.begin_path()
  pen.arc(center.x, center.y, radius, 0, tau)
  pen.stroke()
}

// A soft light. `rgb` is its three channels, as in "255 200 120".
pub fn glow(pen: Pen, x: F64, y: F64, radius: F64, rgb: Str, opacity: F64) {
  light = pen.create_radial_gradient(x, y, 0, x, y, radius)
  light.add_color_stop(0, "rgb({rgb} / {opacity})")
  light.add_color_stop(1, "rgb({rgb} / 0)")
  pen.fill_style = light
  pen.fill_rect(x - radius, y - radius, radius * 2.0, radius * 2.0)
}

pub fn line(pen: Pen, points: [Point], color: Str, width: F64) {
  pen.stroke_style = color
  pen.line_width = width
  pen.begin_path()
  for place in points { pen.line_to(place.x, place.y) }
  pen.stroke()
}

// Fills a shape, after widening it by `grow` and moving it down and to the right by `shift`.
pub fn fill_shape(pen: Pen, shape: Shape, color: Str, grow: F64 = 0.0, shift: F64 = 0.0) {
  slices = shape.slices()
  pen.fill_style = color
  pen.begin_path()
  var latest = (0.0, 0.0)
  for i, from in slices {
    to = slices[min(i + 1, slices.size - 1)]

    // The discs in between smooth out the edge.
    for part in [0.0, 0.33, 0.67] {
      x = between(from.center.x, to.center.x, part) + shift
      y = between(from.center.y, to.center.y, part) + shift
      radius = max(between(from.radius, to.radius, part) + grow, 0.0)

      // A browser takes seconds to fill thousands of discs that overlap. So between knots, one is
      // left out if the dent that that leaves is under a tenth of a unit deep.
      dent = ((x - latest.0).powi(2) + (y - latest.1).powi(2)) / (8.0 * radius)
      if dent < 0.1 and not (part == 0.0 and shape.knots.has(from)) { continue }
      latest = (x, y)
      pen.move_to(x + radius, y)
      pen.arc(x, y, radius, 0, tau)
    }
  }

  pen.fill()
}

fn between(from: Int, to: Int, part: F64) -> F64 { F64(from) + F64(to - from) * part }
