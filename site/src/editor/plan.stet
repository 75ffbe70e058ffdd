// The field in the editor: the scenery, under a canvas that has the mills and the editor's marks.
import browser

import ../draw/brush { Pen }
import ../draw/camera { camera_for }
import ../draw/marks
import ../draw/pieces
import ../draw/scenery
import ../rules/faults { faults_of }
import ../rules/layout { Layout }
import ../still { keep_painted, paint }
import ./draft
import ./tools

live preview = tools.preview()

pub view Plan(layout: Layout) {
  task repaint {
    restart on @preview, tools.place

    await next_draw()
    paint(document.element("canvas#plan"), draw_marks)
  }

  <div class="field">
    <canvas
      id="scenery"
      aria-hidden="true"
      key={(layout.nest, copy layout.roots, copy layout.puddles, layout.seed)}
      on.mount={keep_painted(element, draw_scenery)}
    ></canvas>
    <canvas
      id="plan"
      role="application"
      aria-label="The level's field. Move with the arrow keys, and press Enter at each end of a drag."
      tabindex="0"
      on.keydown={tools.press_key(event, camera_for(document.element("canvas#plan")).is_turned())}
      on.blur={tools.cancel()}
      on.mount={keep_painted(element, draw_marks)}
      on.pointerdown={tools.press(event)}
      on.pointermove={tools.move(event)}
      on.pointerup={tools.lift(event)}
      on.pointercancel={tools.interrupt(event)}
    ></canvas>
  </div>
}

fn draw_scenery(pen: Pen) {
  if draft.made is some(made) { scenery.draw(pen, made.level()) }
}

fn draw_marks(pen: Pen) {
  (shown, selected) = @preview else return
  if selected is some(piece) { pieces.draw_selection(pen, shown, piece) }
  pieces.draw_mills(pen, camera_for(pen.canvas), shown)
  for fault in faults_of(shown) { pieces.draw_fault(pen, shown, fault.piece) }
  if tools.place is some(place) { marks.draw_cursor(pen, place, none) }
}
