// The ants. Each frame of their gait is drawn on a sheet, and stamped from there.
import browser
import math { tau }

import ../rules/ant { stride }
import ../rules/geometry { grains, radians }
import ../rules/round { Round }
import ../rules/tracks { Arrival }
import ./brush { Pen }

const frames = 6

// An ant's picture is this many of the field's units across, with this many pixels to each.
const size = 20
const density = 3

pub type AntSheet { canvas: HTMLCanvasElement }

pub fn AntSheet.new() -> AntSheet? {
  canvas = document.create_element("canvas")
  canvas.width = frames * size * density
  canvas.height = size * density
  pen = try canvas.get_context("2d")
  draw_frames(pen)

  // A reset of the browser's graphics wipes this canvas too, though it isn't on the page.
  canvas.on_contextrestored(_ => draw_frames(pen))
  AntSheet { canvas }
}

fn draw_frames(pen: Pen) {
  pen.line_cap = :round
  for frame in 0..frames {
    pen.set_transform(
      density,
      0,
      0,
      density,
      (frame * size + size / 2) * density,
      size / 2 * density,
    )
    draw_legs(pen, (F64(frame) * tau / F64(frames)).sin() * 1.5)
    draw_body(pen)
  }
}

// `progress` is how much of their latest step the ants have taken, from 0 to 1.
pub fn AntSheet.draw_marching(self, pen: Pen, round: Round, progress: F64) {
  for ant in round.world.marching {
    pen.save()
    pen.translate(F64(ant.x) / F64(grains), F64(ant.y) / F64(grains))
    pen.rotate(radians(ant.heading))
    @stamp(pen, round.tick + ant.id, F64(stride) * (progress - 1.0))
    pen.restore()
  }
}

const descent_ticks = 20

// An ant is home at the rim of the nest. From there it's shown walking down the hole.
pub fn AntSheet.draw_arrivals(self, pen: Pen, round: Round, arrivals: [Arrival], progress: F64) {
  hole = round.world.nest.center
  for arrival in arrivals {
    age = F64(round.tick - arrival.tick) + progress
    if age >= F64(descent_ticks) { continue }
    rim = arrival.ant.place()
    pen.save()
    pen.global_alpha = 1.0 - (age / F64(descent_ticks)).powi(3)
    pen.translate(rim.x, rim.y)
    pen.rotate(F64(hole.y - rim.y).atan2(F64(hole.x - rim.x)))
    @stamp(pen, round.tick + arrival.ant.id, F64(stride) * (age - 1.0))
    pen.restore()
  }
}

fn AntSheet.stamp(self, pen: Pen, frame: Int, forward: F64) {
  pixels = size * density
  left = frame % frames * pixels
  pen.draw_image(@canvas, left, 0, pixels, pixels, forward - F64(size / 2), -size / 2, size, size)
}

fn draw_legs(pen: Pen, swing: F64) {
  pen.begin_path()
  trace_pair(pen, 1.2, 3.8, 4.4, swing)
  trace_pair(pen, 0.4, 0.0, 5.4, -swing)
  trace_pair(pen, -0.4, -4.8, 5.0, swing)

  // These two are the antennae.
  trace_pair(pen, 4.6, 8.6, 2.6, swing * 0.3)
  pen.stroke_style = "#e08a38"
  pen.line_width = 0.7
  pen.stroke()
}

// Two limbs that meet at the body. One swings forward as the other swings back.
fn trace_pair(pen: Pen, joint: F64, tip: F64, spread: F64, swing: F64) {
  pen.move_to(tip + swing, -spread)
  pen.quadratic_curve_to(joint, -spread * 0.7, joint, 0)
  pen.quadratic_curve_to(joint, spread * 0.7, tip - swing, spread)
}

fn draw_body(pen: Pen) {
  draw_segment(pen, 0.2, 2.3, 1.1, "#f09a3e")
  draw_segment(pen, -4.3, 2.9, 2.0, "#ffb454")
  draw_segment(pen, 3.9, 1.7, 1.6, "#ffe0a3")
}

fn draw_segment(pen: Pen, x: F64, length: F64, width: F64, color: Str) {
  pen.begin_path()
  pen.ellipse(x, 0, length, width, 0, 0, tau)
  pen.stroke_style = "#2a1004"
  pen.line_width = 1.2
  pen.stroke()
  pen.fill_style = color
  pen.fill()
}
