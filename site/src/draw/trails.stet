// The picture that a round ends with: a long exposure of every ant's path.
import browser

import ../rules/geometry { field_height, field_width }
import ../rules/outcome { outcome_of }
import ../rules/round { Round }
import ../rules/tracks { Tracks }
import ./brush { Pen, disc, fill_shape, glow, line, ring }

const night = "#0b0a12"

pub fn draw(pen: Pen, round: Round, tracks: Tracks) {
  pen.fill_style = night
  pen.fill_rect(0, 0, field_width, field_height)
  draw_obstacles(pen, round)
  draw_paths(pen, round, tracks)
  draw_nest(pen, round)
  for dab in round.dabs {
    (x, y) = (F64(dab.place.x), F64(dab.place.y))
    radius = if dab.begins_stroke() { 4.5 } else { 1.8 }
    disc(pen, x, y, radius + 1.2, night)
    disc(pen, x, y, radius, "#5fe0d0")
  }

  for ant in round.world.marching {
    disc(pen, F64(ant.place().x), F64(ant.place().y), 1.6, "#ffc4dc")
  }
}

fn draw_obstacles(pen: Pen, round: Round) {
  for puddle in round.level.puddles {
    fill_shape(pen, puddle, "#28405e", grow: 1.2)
    fill_shape(pen, puddle, "#0f1828")
  }

  for root in round.level.roots { fill_shape(pen, root, "#45362f", grow: 1.2) }
  for root in round.level.roots { fill_shape(pen, root, "#171217") }
}

// Light adds up, so a path that many ants took burns brighter than one that a stray did.
fn draw_paths(pen: Pen, round: Round, tracks: Tracks) {
  lost = Set.of(round.world.marching.map(ant => ant.id))

  // A few strays are drawn more boldly than a crowd, or they'd hardly show.
  lost_opacity = (14.0 / F64(max(lost.size, 1))).clamp(0.25, 0.8)
  pen.global_composite_operation = :screen
  for id, path in tracks.paths {
    (rgb, opacity) = if lost.has(id) { ("235 60 140", lost_opacity) } else { ("255 120 40", 0.3) }
    line(pen, path, "rgb({rgb} / 0.006)", 18.0)
    line(pen, path, "rgb({rgb} / {opacity})", 0.7)
  }

  pen.global_composite_operation = :source_over
}

fn draw_nest(pen: Pen, round: Round) {
  nest = round.level.nest
  (x, y, radius) = (F64(nest.center.x), F64(nest.center.y), F64(nest.radius))
  share_home = F64(round.world.home) / F64(round.world.starting)
  glow(pen, x, y, radius * 3.0, "255 170 60", 0.08 + 0.4 * share_home)
  disc(pen, x, y, radius + 3.0, night)
  ring(pen, nest.center, radius + 3.0, "#ffb454", 1.5)

  // There's a dot for each ant that's home, in a sunflower's spiral.
  for i in 0..round.world.home {
    out = (radius - 3.0) * ((F64(i) + 0.5) / F64(round.world.starting)).sqrt()
    angle = F64(i) * golden_angle
    disc(pen, x + angle.cos() * out, y + angle.sin() * out, 1.7, "#ffd28a")
  }
}

const golden_angle = 2.39996

const poster_scale = 2
const caption_height = 64

// A long name is squeezed into this, to keep it clear of the count.
const title_width = 560

// The picture at a fixed size, with a caption, for saving.
pub fn poster(round: Round, tracks: Tracks) -> HTMLCanvasElement? {
  canvas = document.create_element("canvas")
  canvas.width = field_width * poster_scale
  canvas.height = (field_height + caption_height) * poster_scale
  pen = try canvas.get_context("2d")
  pen.scale(poster_scale, poster_scale)
  draw(pen, round, tracks)

  pen.fill_style = "#15131f"
  pen.fill_rect(0, field_height, field_width, caption_height)
  pen.font = "22px Georgia, serif"
  pen.fill_style = "#f3e9dc"
  pen.fill_text("Break the Ant Mill · {round.level.name}", 24, field_height + 40, title_width)
  pen.text_align = :right
  pen.fill_style = "#ffb454"
  pen.fill_text(outcome_of(round).headline(), field_width - 24, field_height + 40)
  canvas
}
