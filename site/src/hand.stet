// Turns what the player does with a mouse, a pen or a finger into strokes.
import browser

import ./draw/camera { Camera }
import ./game
import ./rules/geometry { Point }
import ./rules/stroke { shortest_stroke }
import ./strokes { Stroke }

// Only the pointer that began a stroke can carry it on, so a second finger does nothing.
type Grip = lifted | pressed(pointer: Int, at: Point) | drawing(pointer: Int, stroke: Stroke)

var grip = Grip.lifted

pub live is_drawing = @grip is :drawing(_, stroke) and strokes.is_latest(stroke)

// A drag doesn't carry over into the next attempt, or go on once a stroke has been taken back.
// `strokes.is_latest` can't see to that alone. A press has no stroke for it to refuse yet, and a
// grip that's left held would shut out other fingers, as no lift is heard once the field has gone.
task let_go {
  restart on game.attempt, game.is_finished, strokes.take_backs

  @grip = :lifted
}

// A button that's released in another window may never be reported.
task let_go_on_blur {
  loop {
    await Window.wait_for(["blur"])
    @grip = :lifted
  }
}

pub fn press(event: PointerEvent) {
  // If this pointer has the grip already, its release was never reported.
  lift(event)
  if event.button == 0 and @grip == :lifted { @grip = :pressed(event.id, place_of(event)) }
}

pub fn move(event: PointerEvent) {
  if not is_down(event) { return lift(event) }
  place = place_of(event)
  if @grip is :pressed(pointer, start)
      and pointer == event.id
      and start.distance(place) >= shortest_stroke {
    @grip = if strokes.begin(start) is some(stroke) { :drawing(pointer, stroke) } else { :lifted }
  }

  if @grip is :drawing(pointer, stroke) and pointer == event.id { strokes.extend(stroke, place) }
}

pub fn lift(event: PointerEvent) {
  match @grip {
    :pressed(pointer, _) | :drawing(pointer, _) if pointer == event.id => @grip = :lifted
    else => {}
  }
}

// No pointerup comes if a context menu swallows it, or while another of a mouse's buttons is down.
pub fn is_down(event: PointerEvent) -> Bool {
  // A finger can't hover.
  if event.touch { return true }
  details = browser.event_of(event.handle)?.as<MouseEvent>() else panic("it's a pointer's event")
  (details.buttons & main_button) != 0
}

const main_button = 1

pub fn place_of(event: PointerEvent) -> Point {
  Camera { width: event.width, height: event.height }.place_at(event.x, event.y)
}
