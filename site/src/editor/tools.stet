// Turns what the player does on the editor's field into edits.
import widgets/toasts

import ../hand { is_down, place_of }
import ../rules/editing { Drag, Tool, can_remove, has_room }
import ../rules/layout { Layout, Piece, Spot, max_mills, max_outlines }
import ../rules/sketch { Thickness }
import ./draft

pub var tool = Tool.move
pub var thickness: Thickness = 60

// Only the pointer that began a drag can carry it on.
type Grip = lifted | pressed(pointer: Int, at: Spot) | dragging(pointer: Int, drag: Drag)

var grip = Grip.lifted

// A tap that slips by less than this only selects a piece, and so can't cost a level its solution.
const shortest_drag = 8

live drag: Drag? = match @grip {
  :lifted => none
  :pressed(_, at) => Drag(@tool, at, @thickness)
  :dragging(_, it) => it
}

// The layout and its selected piece, as they'd be if the drag ended now.
pub fn preview() -> (Layout, Piece?)? {
  var layout = copy try draft.made?.layout
  piece = if @drag is some(it) { it.apply(edit layout) } else { draft.selected }
  (layout, piece)
}

task put_away {
  restart on draft.id

  choose(:move)
}

pub fn choose(next: Tool) {
  @tool = next
  cancel()
}

pub fn set_thickness(next: Thickness) { @thickness = next }

pub fn cancel() { @grip = :lifted }

pub fn undo() {
  cancel()
  draft.take_back()
}

pub fn remove(piece: Piece) {
  cancel()
  var layout = copy (draft.made?.layout else return)
  if not can_remove(layout, piece) { return }
  editing.remove(edit layout, piece)
  draft.change(layout, none)
}

fn begin(next: Grip) {
  if has_room(draft.made?.layout else return, @tool) {
    @grip = next
  } else {
    most = if @tool == :mill { max_mills } else { max_outlines }
    toasts.show("A level has at most {most} {@tool.name}s.")
  }
}

fn finish() {
  if preview() is some((layout, piece)) { draft.change(layout, piece) }
  @grip = :lifted
}

fn is_held_by(event: PointerEvent) -> Bool {
  match @grip {
    :pressed(pointer, _) | :dragging(pointer, _) => pointer == event.id
    else => false
  }
}

pub fn press(event: PointerEvent) {
  // If this pointer has the grip already, its release was never reported.
  lift(event)
  if event.button == 0 and @grip is :lifted and Spot.of(place_of(event)) is some(at) {
    begin(:pressed(event.id, at))
  }
}

pub fn move(event: PointerEvent) {
  if not is_held_by(event) { return }
  if not is_down(event) { return finish() }
  place = place_of(event)
  if @grip is :pressed(pointer, at) and at.distance(place) >= shortest_drag {
    @grip = :dragging(pointer, Drag(@tool, at, @thickness))
  }

  if edit @grip is :dragging(_, it) { it.extend(place) }
}

pub fn lift(event: PointerEvent) {
  if is_held_by(event) { finish() }
}

// The browser has taken the touch, as for a call.
pub fn interrupt(event: PointerEvent) {
  if is_held_by(event) { cancel() }
}
