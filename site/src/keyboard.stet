// What the keys do on the field, in a round or in the editor.
import ./rules/geometry { Point, point }
import ./rules/layout { Spot }

// How far an arrow moves the cursor, alone and with Shift, and whether Delete means anything.
pub data Keyboard { step: Int, fine_step: Int, can_delete: Bool }

pub type Order = mark | cancel | delete | move_to(Spot)

// Keeps the field's own keys from the browser. It returns none for any other, and for the repeats
// of a held Enter or Delete. `is_turned` says that the field is on its side, so that the arrows
// still match the screen.
pub fn Keyboard.read(self, event: KeyEvent, cursor: Point, is_turned: Bool) -> Order? {
  if event.ctrl or event.alt or event.meta { return none }
  step = if event.shift { @fine_step } else { @step }
  order: Order = match event.key {
    "Enter" | " " => :mark
    "Escape" => :cancel
    "Delete" | "Backspace" if @can_delete => :delete
    else => :move_to(try after_arrow(cursor, event.key, step, is_turned))
  }

  event.prevent_default()
  if event.repeat and order is :mark | :delete { none } else { order }
}

// Returns none if the key isn't an arrow.
fn after_arrow(from: Point, key: Str, step: Int, is_turned: Bool) -> Spot? {
  (right, down) = match key {
    "ArrowLeft" => (-step, 0)
    "ArrowRight" => (step, 0)
    "ArrowUp" => (0, -step)
    "ArrowDown" => (0, step)
    else => return none
  }

  (x, y) = if is_turned { (down, -right) } else { (right, down) }
  point(from.x + x, from.y + y).nearest_on_field()
}
