// The field in the editor: the scenery, under a canvas that has the mills and the editor's marks.
import browser

import ../draw/camera { camera_for, sharpen }
import ../draw/pieces
import ../rules/faults { faults_of }
import ../rules/layout { Layout }
import ../still { keep_painted }
import ./draft

pub view Plan(layout: Layout) {
  task repaint {
    restart on layout

    await next_draw()
    paint(document.element("canvas#plan"))
  }

  <div class="field">
    <canvas
      id="scenery"
      aria-hidden="true"
      key={(layout.nest, copy layout.roots, copy layout.puddles, layout.seed)}
      on.mount={keep_painted(element, :draft)}
    ></canvas>
    <canvas id="plan" on.mount={follow_size(element)}></canvas>
  </div>
}

fn follow_size(canvas: HTMLCanvasElement) {
  ResizeObserver(_ => {
    sharpen(canvas)
    paint(canvas)
  }).observe(canvas)
}

fn paint(canvas: HTMLCanvasElement) {
  (some(pen), some(shown)) = (canvas.get_context("2d"), draft.made?.layout) else return
  camera = camera_for(canvas)
  camera.aim(pen)
  pieces.draw_mills(pen, camera, shown)
  for fault in faults_of(shown) { pieces.draw_fault(pen, shown, fault.piece) }
}
