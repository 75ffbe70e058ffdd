// Canvases that aren't redrawn at every frame. `draw` is given a pen in the field's units.
import browser

import ./draw/brush { Pen }
import ./draw/camera { camera_for, sharpen }

// A canvas is wiped when its size changes, and when the browser resets its graphics.
pub fn keep_painted(canvas: HTMLCanvasElement, draw: later nonblocking fn(Pen)) {
  // An observer is told of the first size too.
  ResizeObserver(_ => {
    sharpen(canvas)
    paint(canvas, draw)
  }).observe(canvas)

  canvas.on_contextrestored(_ => paint(canvas, draw))
}

pub fn paint(canvas: HTMLCanvasElement, draw: fn(Pen)) {
  pen = canvas.get_context("2d") else return
  camera_for(canvas).aim(pen)
  draw(pen)
}
