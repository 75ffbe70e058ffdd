// Canvases that are painted once, and again only if their size changes or the browser wipes them.
import browser

import ./draw/camera { camera_for, sharpen }
import ./draw/scenery
import ./draw/trails
import ./editor/draft
import ./game

pub type Subject = scenery | trails | draft

pub fn keep_painted(canvas: HTMLCanvasElement, subject: Subject) {
  // An observer is told of the first size too.
  ResizeObserver(_ => paint(canvas, subject)).observe(canvas)
  canvas.on_contextrestored(_ => paint(canvas, subject))
}

fn paint(canvas: HTMLCanvasElement, subject: Subject) {
  pen = canvas.get_context("2d") else return
  sharpen(canvas)
  camera_for(canvas).aim(pen)
  match subject {
    :scenery => scenery.draw(pen, game.round.level)
    :trails => trails.draw(pen, game.round, game.tracks)
    :draft => if draft.made is some(made) { scenery.draw(pen, made.level()) }
  }
}
