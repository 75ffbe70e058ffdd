// Turns what the player does on the editor's field into edits.
import widgets/toasts

import ../cursor { after_arrow }
import ../hand { is_down, place_of }
import ../rules/editing { Drag, Tool, can_remove, has_room, piece_at }
import ../rules/layout { Layout, Piece, Spot, max_mills, max_outlines }
import ../rules/sketch { Thickness }
import ./draft
import ./edits
import ./undoing

pub var tool = Tool.move
pub var thickness: Thickness = 60

// Only the pointer or the keys that began a drag can carry it on.
type Grip =
  | lifted
  | pressed(pointer: Int, at: Spot)
  | dragging(pointer: Int, drag: Drag)
  | keyed(from: Spot)

var grip = Grip.lifted

// The keyboard's cursor only shows once a key has been used.
pub var place: Spot? = none
pub live is_keyed = @grip is :keyed(_)

// A tap that slips by less than this only selects a piece, and so can't cost a level its solution.
const shortest_drag = 8

live drag: Drag? = match @grip {
  :lifted => none
  :pressed(_, at) => Drag(@tool, at, @thickness)
  :dragging(_, it) => it
  :keyed(from) => {
    var straight = Drag(@tool, from, @thickness)
    straight.extend(@place else from)
    straight
  }
}

// The layout and its selected piece, as they'd be if the drag ended now.
pub fn preview() -> (Layout, Piece?)? {
  var layout = copy try draft.made?.layout
  piece = if @drag is some(it) { it.apply(edit layout) } else { draft.selected }
  (layout, piece)
}

task put_away {
  restart on draft.id

  choose(:move)
  @place = none
}

pub fn choose(next: Tool) {
  @tool = next
  cancel()
}

pub fn set_thickness(next: Thickness) { @thickness = next }

pub fn cancel() { @grip = :lifted }

pub fn undo() {
  cancel()
  undoing.undo()
}

pub fn remove(piece: Piece) {
  cancel()
  var layout = copy (draft.made?.layout else return)
  if not can_remove(layout, piece) { return }
  editing.remove(edit layout, piece)
  edits.change(layout, none)
}

fn begin(next: Grip) {
  if has_room(draft.made?.layout else return, @tool) {
    @grip = next
  } else {
    most = if @tool == :mill { max_mills } else { max_outlines }
    toasts.show("A level has at most {most} {@tool.name}s.")
  }
}

fn finish() {
  if preview() is some((layout, piece)) { edits.change(layout, piece) }
  @grip = :lifted
}

fn is_held_by(event: PointerEvent) -> Bool {
  match @grip {
    :pressed(pointer, _) | :dragging(pointer, _) => pointer == event.id
    else => false
  }
}

pub fn press(event: PointerEvent) {
  // If this pointer has the grip already, its release was never reported.
  lift(event)
  if event.button == 0 and @grip is :lifted and Spot.of(place_of(event)) is some(at) {
    @place = none
    begin(:pressed(event.id, at))
  }
}

pub fn move(event: PointerEvent) {
  if not is_held_by(event) { return }
  if not is_down(event) { return finish() }
  target = place_of(event)
  if @grip is :pressed(pointer, at) and at.distance(target) >= shortest_drag {
    @grip = :dragging(pointer, Drag(@tool, at, @thickness))
  }

  if edit @grip is :dragging(_, it) { it.extend(target) }
}

pub fn lift(event: PointerEvent) {
  if is_held_by(event) { finish() }
}

// The browser has taken the touch, as for a call.
pub fn interrupt(event: PointerEvent) {
  if is_held_by(event) { cancel() }
}

pub fn press_key(event: KeyEvent, is_turned: Bool) {
  if event.ctrl or event.alt or event.meta { return }
  layout = draft.made?.layout else return
  here = @place else layout.mills[0].center
  match event.key {
    "Enter" | " " => if not event.repeat { mark(layout, here) }
    "Escape" => cancel()
    "Delete" | "Backspace" => if not event.repeat and doomed(layout) is some(piece) {
      remove(piece)
    }
    else =>
      @place = after_arrow(here, event.key, if event.shift { 1 } else { 10 }, is_turned) else return
  }

  event.prevent_default()
}

// Delete removes the piece under the cursor, or the selected one if that's being carried or was
// clicked.
fn doomed(layout: Layout) -> Piece? {
  if @place is some(here) and not @is_keyed { piece_at(layout, here) } else { draft.selected }
}

fn mark(layout: Layout, here: Spot) {
  @place = here
  if @is_keyed { return finish() }
  if @grip is not :lifted { return }
  held = if @tool == :move { piece_at(layout, here) } else { none }
  edits.change(layout, held)
  if @tool != :move or held is not none { begin(:keyed(here)) }

  // A mill has no second end to mark.
  if @tool == :mill { finish() }
}
