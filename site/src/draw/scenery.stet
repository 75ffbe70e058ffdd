// Everything that stays still: the soil, its litter, the puddles, the roots and the nest.
import browser
import math { tau }
import random { Rng }

import ../rules/geometry { Circle, field_height, field_width }
import ../rules/level { Level }
import ../rules/shape { Shape }
import ../rules/terrain { damp_width }
import ./brush { Pen, disc, fill_shape, glow }

const width = F64(field_width)
const height = F64(field_height)

pub fn draw(pen: Pen, level: Level) {
  var rng = random.new(level.seed)
  draw_soil(pen, edit rng)
  for _ in 0..260 { draw_leaf(pen, edit rng) }
  for puddle in level.puddles { draw_puddle(pen, puddle, edit rng) }
  for root in level.roots {
    fill_shape(pen, root, "rgb(0 0 0 / 0.35)", grow: 3.0, shift: 5.0)
  }

  // A level lists a root before its branches, whose ends it has to cover.
  for root in reverse level.roots { draw_root(pen, root, edit rng) }
  draw_nest(pen, level.nest, edit rng)
  draw_shade(pen)
}

fn draw_soil(pen: Pen, edit rng: Rng) {
  pen.fill_style = "#241b15"
  pen.fill_rect(0, 0, width, height)
  for i in 0..60 {
    tint = ["84 60 36", "8 6 6", "44 66 32"][i % 3]
    glow(pen, rng.float() * width, rng.float() * height, 60.0 + rng.float() * 130.0, tint, 0.22)
  }

  for i in 0..4000 {
    grit = if i % 2 == 0 { "rgb(200 165 120 / 0.09)" } else { "rgb(0 0 0 / 0.2)" }
    disc(pen, rng.float() * width, rng.float() * height, 0.4 + rng.float() * 1.2, grit)
  }
}

// Leaves are only decoration, so they're kept toward the edges and faint in the middle.
fn draw_leaf(pen: Pen, edit rng: Rng) {
  (x, y) = (rng.float() * width, rng.float() * height)
  from_edge = min(min(x, width - x), min(y, height - y))
  if from_edge > 45.0 and not rng.chance(0.2) { return }

  length = 12.0 + rng.float() * 20.0
  pen.save()
  pen.translate(x, y)
  pen.rotate(rng.float() * tau)
  pen.global_alpha = if from_edge > 45.0 { 0.22 } else { 0.75 }
  pen.fill_style = "hsl({18 + rng.below(85)} 38% {15 + rng.below(11)}%)"
  pen.begin_path()
  pen.move_to(-length, 0)
  pen.bezier_curve_to(-length * 0.6, -length * 0.7, length * 0.4, -length * 0.45, length, 0)
  pen.bezier_curve_to(length * 0.4, length * 0.45, -length * 0.6, length * 0.7, -length, 0)
  pen.fill()
  draw_veins(pen, length)
  pen.restore()
}

fn draw_veins(pen: Pen, length: F64) {
  pen.stroke_style = "rgb(10 8 4 / 0.5)"
  pen.line_width = 0.8
  pen.begin_path()
  pen.move_to(-length * 1.25, 0)
  pen.line_to(length * 0.9, 0)
  for along in [-0.7, -0.35, 0.0] {
    pen.move_to(length * (along + 0.35), -length * 0.28)
    pen.line_to(length * along, 0)
    pen.line_to(length * (along + 0.35), length * 0.28)
  }

  pen.stroke()
}

fn draw_puddle(pen: Pen, puddle: Shape, edit rng: Rng) {
  for part in [1.0, 0.85, 0.6, 0.3] {
    fill_shape(pen, puddle, "rgb(6 12 20 / 0.22)", grow: F64(damp_width) * part)
  }

  fill_shape(pen, puddle, "#4a6c86", grow: 1.0, shift: 0.8)
  fill_shape(pen, puddle, "#182e42")
  for depth in 1..=10 {
    fill_shape(pen, puddle, "rgb(52 100 146 / 0.06)", grow: F64(depth) * -4.0)
  }

  for i, slice in puddle.slices() {
    if i % 9 == 4 { draw_glint(pen, slice, edit rng) }
  }
}

fn draw_glint(pen: Pen, pool: Circle, edit rng: Rng) {
  x = F64(pool.center.x) + (rng.float() - 0.5) * F64(pool.radius)
  y = F64(pool.center.y) + (rng.float() - 0.5) * F64(pool.radius)
  start = rng.float() * tau
  pen.stroke_style = "rgb(190 220 255 / 0.18)"
  pen.line_width = 1
  for radius in [0.13, 0.25] {
    pen.begin_path()
    pen.arc(x, y, F64(pool.radius) * radius, start, start + 3.6)
    pen.stroke()
  }
}

fn draw_root(pen: Pen, root: Shape, edit rng: Rng) {
  fill_shape(pen, root, "#1a110b", grow: 1.5)
  fill_shape(pen, root, "#4a3220")
  for layer in 1..=8 {
    inset = F64(layer) * -2.6
    fill_shape(pen, root, "rgb(158 116 74 / 0.13)", grow: inset, shift: inset * 0.25)
  }

  slices = root.slices()
  for i in 0..slices.size * 2 {
    first = rng.below(slices.size)
    pen.stroke_style = if i % 3 == 0 { "rgb(220 180 130 / 0.14)" } else { "rgb(24 14 8 / 0.35)" }
    draw_grain(pen, slices[first..min(first + 12, slices.size)], rng.float() * 1.7 - 0.85)
  }
}

// One line of bark. `side` is how far it is from the middle of the root, from -1 to 1.
fn draw_grain(pen: Pen, slices: [Circle], side: F64) {
  (first, last) = (slices[0].center, slices[slices.size - 1].center)
  angle = F64(last.y - first.y).atan2(F64(last.x - first.x))
  pen.line_width = 0.9
  pen.begin_path()
  for i in 0..slices.size by 3 {
    offset = F64(slices[i].radius) * side
    center = slices[i].center
    pen.line_to(F64(center.x) - angle.sin() * offset, F64(center.y) + angle.cos() * offset)
  }

  pen.stroke()
}

fn draw_nest(pen: Pen, nest: Circle, edit rng: Rng) {
  (x, y, radius) = (F64(nest.center.x), F64(nest.center.y), F64(nest.radius))
  glow(pen, x, y, radius * 2.8, "255 176 72", 0.3)
  disc(pen, x, y, radius, "#6b4726")
  for _ in 0..700 {
    angle = rng.float() * tau
    out = radius * (0.82 + rng.normal() * 0.14)
    crumb = "hsl(32 48% {24 + rng.below(30)}%)"
    disc(pen, x + angle.cos() * out, y + angle.sin() * out, 0.8 + rng.float() * 1.7, crumb)
  }

  // The tunnel gets darker as it goes down.
  for depth in 0..8 {
    disc(
      pen,
      x - F64(depth) * 0.5,
      y - F64(depth) * 0.5,
      radius * 0.66 - F64(depth) * 1.8,
      "rgb(14 6 2 / 0.36)",
    )
  }
}

fn draw_shade(pen: Pen) {
  (x, y) = (width / 2.0, height / 2.0)
  shade = pen.create_radial_gradient(x, y, height * 0.45, x, y, width * 0.68)
  shade.add_color_stop(0, "rgb(4 6 4 / 0)")
  shade.add_color_stop(1, "rgb(4 6 4 / 0.5)")
  pen.fill_style = shade
  pen.fill_rect(0, 0, width, height)
}
