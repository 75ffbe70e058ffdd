// What's drawn over the field for the player's sake. The ants can't sense any of it.
import browser
import math { pi, tau }

import ../rules/geometry { Circle, Point }
import ../rules/round { Round, ticks_per_second }
import ../rules/stroke { Dab, dabs_per_stroke, toward }
import ./brush { Pen, disc }

// The player's dabs sparkle for about as long as their scent stays strong.
const sparkle_ticks = 9 * ticks_per_second

pub fn draw_strokes(pen: Pen, dabs: [Dab], tick: Int) {
  for dab in dabs {
    freshness = 1.0 - F64(tick - dab.tick) / F64(sparkle_ticks)
    if freshness <= 0.0 { continue }
    radius = 1.0 + freshness * (if dab.begins_stroke() { 3.5 } else { 1.4 })
    disc(pen, F64(dab.place.x), F64(dab.place.y), radius, "rgb(220 255 250 / {freshness})")
  }
}

// A dial at the tip of the stroke, which shows how much of the drop is left.
pub fn draw_gauge(pen: Pen, round: Round) {
  tip = round.dabs.last()?.place else return
  brush.ring(pen, tip, 24.0, "rgb(220 255 250 / 0.2)", 4.0)
  if round.dabs_left() == 0 { return }
  pen.stroke_style = "#dcfffa"
  pen.begin_path()
  pen.arc(
    tip.x,
    tip.y,
    24,
    -pi / 2.0,
    tau * F64(round.dabs_left()) / F64(dabs_per_stroke) - pi / 2.0,
  )
  pen.stroke()
}

pub fn draw_warning(pen: Pen, mill: Circle, tick: Int) {
  pulse = 0.65 + 0.25 * (F64(tick) / 5.0).sin()
  pen.set_line_dash([3.0, 9.0])
  brush.ring(pen, mill.center, F64(mill.radius) + 28.0, "rgb(255 110 96 / {pulse})", 3.0)
  pen.set_line_dash(List<F64>())
}

// The keyboard's cursor, and as much of the way from `start` as one drop would cover.
pub fn draw_cursor(pen: Pen, place: Point, start: Point?) {
  brush.ring(pen, place, 9.0, "white", 2.5)
  var tip = start else return
  var points: List<Point> = [tip]
  while points.size < dabs_per_stroke {
    tip = toward(tip, place) else break
    points.push(tip)
  }

  brush.line(pen, points, "rgb(220 255 250 / 0.6)", 3.0)
  brush.ring(pen, points[0], 3.0, "white", 3.0)
}
