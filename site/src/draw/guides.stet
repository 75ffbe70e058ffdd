// What helps someone to plan: which way each mill turns, where home is, and the level's hint.
import browser
import math { pi }

import ../rules/geometry { Point }
import ../rules/mill { Mill }
import ../rules/round { Round }
import ./brush { Pen, line, ring }
import ./camera { Camera }

pub fn draw_signs(pen: Pen, camera: Camera, round: Round) {
  for mill in round.level.mills { draw_spin(pen, mill, round.tick) }
  nest = round.level.nest
  draw_word(pen, camera, "home", nest.center, nest.radius + 34)
}

// The word stays upright when the field is on its side.
pub fn draw_word(pen: Pen, camera: Camera, word: Str, place: Point, below: Int) {
  pen.save()
  pen.translate(place.x, place.y)
  if camera.is_turned() { pen.rotate(-pi / 2.0) }
  pen.font = "italic 24px Georgia, serif"
  pen.text_align = :center
  pen.fill_style = "#ffdcaa"
  pen.fill_text(word, 0, below)
  pen.restore()
}

pub fn draw_spin(pen: Pen, mill: Mill, tick: Int) {
  radius = F64(mill.ring.radius) * 0.5
  pen.save()
  pen.translate(mill.ring.center.x, mill.ring.center.y)
  if mill.spin == :counterclockwise { pen.scale(1, -1) }
  pen.rotate(F64(tick) * 0.02)
  pen.stroke_style = "rgb(255 220 170 / 0.35)"
  pen.line_width = 2.5
  for _ in 0..3 {
    pen.rotate(pi * 2.0 / 3.0)
    pen.begin_path()
    pen.arc(0, 0, radius, -1.3, 0)
    trace_arrowhead(pen, radius, 0.0, pi / 2.0 - 0.1)
    pen.stroke()
  }

  pen.restore()
}

// A stroke of the hint is left out once the player has finished one from near its start, or has
// finished with every drop. It stays while they're drawing, so that they can trace it.
pub fn draw_hint(pen: Pen, hint: [List<Point>], round: Round, is_drawing: Bool) {
  starts = round.dabs.filter(dab => dab.begins_stroke())
  finished = starts[..starts.size - Int(is_drawing)]
  if finished.size == round.level.drops { return }
  for points in hint {
    is_drawn = finished.any(dab => dab.place.is_within(35, points[0]))
    if not is_drawn { draw_arrow(pen, points, round.tick) }
  }
}

fn draw_arrow(pen: Pen, points: [Point], tick: Int) {
  color = "rgb(255 255 255 / 0.9)"
  ring(pen, points[0], 13.0, "rgb(0 0 0 / 0.5)", 6.0)
  ring(pen, points[0], 13.0, color, 3.0)

  // A stroke that ran straight off the field has just one dab.
  if points.size == 1 { return }
  pen.save()
  pen.set_line_dash([9.0, 11.0])
  pen.line_dash_offset = -tick
  line(pen, points, color, 3.0)
  pen.restore()

  (before, tip) = (points[points.size - 2], points[points.size - 1])
  pen.begin_path()
  trace_arrowhead(pen, F64(tip.x), F64(tip.y), F64(tip.y - before.y).atan2(F64(tip.x - before.x)))
  pen.stroke()
}

fn trace_arrowhead(pen: Pen, x: F64, y: F64, angle: F64) {
  for side in [-0.55, 0.55] {
    pen.move_to(x, y)
    pen.line_to(x - (angle + side).cos() * 12.0, y - (angle + side).sin() * 12.0)
  }
}
