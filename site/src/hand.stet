// Turns what the player does with a mouse, a pen or a finger into strokes.
import ./game
import ./grip { Grip, is_down, place_of }
import ./rules/stroke { shortest_stroke }
import ./strokes { Stroke }

var held: Grip<Stroke> = :lifted

pub live is_drawing = @held is :dragging(_, stroke) and strokes.is_latest(stroke)

// A drag doesn't carry over into the next attempt, or go on once a stroke has been taken back.
// `strokes.is_latest` can't see to that alone. A press has no stroke for it to refuse yet, and a
// grip that's left held would shut out other fingers, as no lift is heard once the field has gone.
task let_go {
  restart on game.attempt, game.is_finished, strokes.take_backs

  @held = :lifted
}

// A button that's released in another window may never be reported.
task let_go_on_blur {
  loop {
    await Window.wait_for(["blur"])
    @held = :lifted
  }
}

pub fn press(event: PointerEvent) {
  // If this pointer has the grip already, its release was never reported.
  lift(event)
  if @held.can_press(event) { @held = :pressed(event.id, place_of(event)) }
}

pub fn move(event: PointerEvent) {
  if not @held.is_held_by(event) { return }
  if not is_down(event) { return lift(event) }
  target = place_of(event)
  if @held.start_of_drag(target, shortest_stroke) is some(start) {
    @held = if strokes.begin(start) is some(stroke) { :dragging(event.id, stroke) } else { :lifted }
  }

  if @held is :dragging(_, stroke) { strokes.extend(stroke, target) }
}

// Scent is laid as it's drawn, so a stroke stays even if it's the browser that ends the touch.
pub fn lift(event: PointerEvent) {
  if @held.is_held_by(event) { @held = :lifted }
}
