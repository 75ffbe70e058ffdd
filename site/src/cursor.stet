// Drawing by keyboard. The arrows move a cursor, and Enter marks a stroke's start and then its end.
import ./game
import ./rules/geometry { Point, point }
import ./rules/stroke { shortest_stroke }
import ./strokes

// The cursor only shows once a key has been used.
pub var place: Point? = none
pub var start: Point? = none

task put_away {
  restart on game.attempt, game.is_finished

  cancel()
}

// The cursor stays where it is, ready for another try.
task forget_start {
  restart on strokes.take_backs

  @start = none
}

pub fn cancel() {
  @place = none
  @start = none
}

// `is_turned` says that the field is on its side, so that the arrows still match the screen.
pub fn press_key(event: KeyEvent, is_turned: Bool) {
  if event.ctrl or event.alt or event.meta { return }
  step = if event.shift { 3 } else { 15 }
  match event.key {
    "Enter" | " " => if not event.repeat { mark() }
    "Escape" => cancel()
    else => @place = after_arrow(current_place(), event.key, step, is_turned) else return
  }

  event.prevent_default()
}

fn current_place() -> Point { @place else game.round.level.mills[0].ring.center }

// Returns none if the key isn't an arrow.
pub fn after_arrow(from: Point, key: Str, step: Int, is_turned: Bool) -> Point? {
  (right, down) = match key {
    "ArrowLeft" => (-step, 0)
    "ArrowRight" => (step, 0)
    "ArrowUp" => (0, -step)
    "ArrowDown" => (0, step)
    else => return none
  }

  (x, y) = if is_turned { (down, -right) } else { (right, down) }
  point(from.x + x, from.y + y).nearest_on_field()
}

fn mark() {
  here = current_place()
  @place = here
  if @start.take() is some(from) {
    if from.distance(here) >= shortest_stroke and strokes.begin(from) is some(stroke) {
      strokes.extend(stroke, here)
    }
  } else if game.can_draw {
    @start = here
  }
}
