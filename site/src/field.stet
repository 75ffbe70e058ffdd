// The field on the page: a canvas of scenery, under one that's redrawn at every frame.
import browser

import ./chosen
import ./clock
import ./cursor
import ./draw/ants { AntSheet }
import ./draw/brush { Pen }
import ./draw/camera { camera_for, sharpen }
import ./draw/guides
import ./draw/haze { Haze }
import ./draw/marks
import ./draw/scenery
import ./game
import ./hand
import ./still { keep_painted }

var is_turned = false

pub view Field() {
  <div class="field">
    <canvas
      id="scenery"
      aria-hidden="true"
      key={chosen.openings}
      on.mount={keep_painted(element, pen => scenery.draw(pen, game.round.level))}
    ></canvas>
    <canvas
      id="ants"
      role="application"
      aria-label="The forest floor. Move with the arrow keys, and press Enter at each end of a stroke."
      tabindex="0"
      on.keydown={cursor.press_key(event, @is_turned)}
      on.blur={cursor.cancel()}
      on.mount={await animate(element)}
      on.pointerdown={hand.press(event)}
      on.pointermove={hand.move(event)}
      on.pointerup={hand.lift(event)}
      on.pointercancel={hand.lift(event)}
    ></canvas>
  </div>
}

fn animate(canvas: HTMLCanvasElement) {
  pen = canvas.get_context("2d") else return
  haze = Haze() else return
  sheet = AntSheet() else return
  ResizeObserver(_ => {
    sharpen(canvas)
    @is_turned = camera_for(canvas).is_turned()
  }).observe(canvas)

  var last_frame = await Window.next_frame()
  loop {
    now = await Window.next_frame()
    game.pass_time(now - last_frame)
    last_frame = now
    draw_frame(pen, haze, sheet)
  }
}

fn draw_frame(pen: Pen, haze: Haze, sheet: AntSheet) {
  camera = camera_for(pen.canvas)
  camera.aim(pen)
  haze.draw(pen, game.round.world)
  if not game.round.has_begun() { guides.draw_signs(pen, camera, game.round) }
  marks.draw_strokes(pen, game.round.dabs, game.round.tick)
  sheet.draw_arrivals(pen, game.round, game.tracks.arrivals, clock.spare_ticks)
  sheet.draw_marching(pen, game.round, clock.spare_ticks)
  if chosen.shows_hint {
    guides.draw_hint(pen, chosen.hint, game.round, hand.is_drawing)
  }

  for mill in game.new_mills { marks.draw_warning(pen, mill, game.round.tick) }
  if cursor.place is some(place) { marks.draw_cursor(pen, place, cursor.start) }
  if hand.is_drawing { marks.draw_gauge(pen, game.round) }
}
