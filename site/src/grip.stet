// A mouse's, a pen's or a finger's hold on the field, in a round or in the editor. The two differ
// in how far a press has to move, and in what becomes of a drag that ends.
import browser

import ./draw/camera { Camera }
import ./rules/geometry { Point }

// Only the pointer that pressed can carry a drag on, so a second finger does nothing. `Work` is
// what the drag is making.
pub type Grip<Work> = lifted | pressed(pointer: Int, at: Point) | dragging(pointer: Int, work: Work)

pub fn Grip.is_held_by(self, event: PointerEvent) -> Bool {
  match self {
    :pressed(pointer, _) | :dragging(pointer, _) => pointer == event.id
    :lifted => false
  }
}

pub fn Grip.can_press(self, event: PointerEvent) -> Bool { self is :lifted and event.button == 0 }

// Where the press was, once it has moved far enough to become a drag.
pub fn Grip.start_of_drag(self, now_at: Point, shortest: Int) -> Point? {
  if self is :pressed(_, at) and at.distance(now_at) >= shortest { at } else { none }
}

// No pointerup comes if a context menu swallows it, or while another of a mouse's buttons is down.
pub fn is_down(event: PointerEvent) -> Bool {
  // A finger can't hover.
  if event.touch { return true }
  details = browser.event_of(event.handle)?.as<MouseEvent>() else panic("it's a pointer's event")
  (details.buttons & main_button) != 0
}

const main_button = 1

pub fn place_of(event: PointerEvent) -> Point {
  Camera { width: event.width, height: event.height }.place_at(event.x, event.y)
}
