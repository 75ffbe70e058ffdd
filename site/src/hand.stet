// Turns what the player does with a mouse, a pen or a finger into strokes.
import ./draw/camera { Camera }
import ./game
import ./rules/geometry { Point }
import ./rules/stroke { shortest_stroke }

// Only the pointer that began a stroke can carry it on, so a second finger does nothing.
type Grip = lifted | pressed(pointer: Int, at: Point) | drawing(pointer: Int)

var grip = Grip.lifted

pub live is_drawing = @grip is :drawing(_)

// A stroke doesn't carry over into the next attempt.
task let_go {
  restart on game.attempt, game.is_finished

  @grip = :lifted
}

// A button that's released in another window may never be reported.
task let_go_on_blur {
  loop {
    await Window.wait_for(["blur"])
    @grip = :lifted
  }
}

pub fn press(event: PointerEvent) {
  if event.button == 0 and @grip == :lifted { @grip = :pressed(event.id, place_of(event)) }
}

pub fn move(event: PointerEvent) {
  place = place_of(event)
  if @grip is :pressed(pointer, start)
      and pointer == event.id
      and start.distance(place) >= shortest_stroke {
    @grip = if game.begin_stroke(start) { :drawing(pointer) } else { :lifted }
  }

  if @grip == :drawing(event.id) { game.extend_stroke(place) }
}

pub fn lift(event: PointerEvent) {
  match @grip {
    :pressed(pointer, _) | :drawing(pointer) if pointer == event.id => @grip = :lifted
    else => {}
  }
}

fn place_of(event: PointerEvent) -> Point {
  Camera { width: event.width, height: event.height }.place_at(event.x, event.y)
}
