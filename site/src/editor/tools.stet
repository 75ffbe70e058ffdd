// Turns what the player does on the editor's field into edits.
import widgets/toasts

import ../grip { Grip, is_down, place_of }
import ../keyboard { Keyboard }
import ../rules/editing { Drag, Tool, can_remove, has_room, piece_at }
import ../rules/layout { Layout, Piece, Spot, max_mills, max_outlines }
import ../rules/sketch { Thickness }
import ./draft
import ./edits
import ./undoing

pub var tool = Tool.move
pub var thickness: Thickness = 60

// These steps are finer than a round's, since a piece may have to be placed exactly.
const keys = Keyboard { step: 10, fine_step: 1, can_delete: true }

// A tap that slips by less than this only selects a piece, and so can't cost a level its solution.
const shortest_drag = 8

// A drag is a pointer's or the keys'. Unlike in a round, neither can begin while the other has one.
var held: Grip<Drag> = :lifted
var keyed_from: Spot? = none

pub live is_keyed = @keyed_from is not none

// The keyboard's cursor only shows once a key has been used.
pub var place: Spot? = none

live drag: Drag? = match @held {
  :pressed(_, at) => Drag(@tool, at, @thickness)
  :dragging(_, it) => it
  :lifted => @keyed_from.map(from => {
    var straight = Drag(@tool, from, @thickness)
    straight.extend(@place else from)
    straight
  })
}

// The layout and its selected piece, as they'd be if the drag ended now.
pub fn preview() -> (Layout, Piece?)? {
  var layout = copy try draft.made?.layout
  piece = if @drag is some(it) { it.apply(edit layout) } else { draft.selected }
  (layout, piece)
}

task put_away {
  restart on draft.id

  choose(:move)
  @place = none
}

pub fn choose(next: Tool) {
  @tool = next
  cancel()
}

pub fn set_thickness(next: Thickness) { @thickness = next }

pub fn cancel() {
  @held = :lifted
  @keyed_from = none
}

pub fn undo() {
  cancel()
  undoing.undo()
}

pub fn remove(piece: Piece) {
  cancel()
  var layout = copy (draft.made?.layout else return)
  if not can_remove(layout, piece) { return }
  editing.remove(edit layout, piece)
  edits.change(layout, none)
}

// Says why, if the level has no room for what the tool would add.
fn check_room() -> Bool {
  if has_room(draft.made?.layout else return false, @tool) { return true }
  most = if @tool == :mill { max_mills } else { max_outlines }
  toasts.show("A level has at most {most} {@tool.name}s.")
  false
}

fn finish() {
  if preview() is some((layout, piece)) { edits.change(layout, piece) }
  cancel()
}

pub fn press(event: PointerEvent) {
  // If this pointer has the grip already, its release was never reported.
  lift(event)
  if @held.can_press(event) and not @is_keyed and Spot.of(place_of(event)) is some(at) {
    @place = none
    if check_room() { @held = :pressed(event.id, at) }
  }
}

pub fn move(event: PointerEvent) {
  if not @held.is_held_by(event) { return }
  if not is_down(event) { return lift(event) }
  target = place_of(event)
  if @held.start_of_drag(target, shortest_drag) is some(start) {
    @held = :dragging(event.id, Drag(@tool, start, @thickness))
  }

  if edit @held is :dragging(_, it) { it.extend(target) }
}

// Nothing changes until the drag ends, so it's lifting that makes the edit.
pub fn lift(event: PointerEvent) {
  if @held.is_held_by(event) { finish() }
}

// The browser has taken the touch, as for a call, so the drag comes to nothing.
pub fn interrupt(event: PointerEvent) {
  if @held.is_held_by(event) { cancel() }
}

pub fn press_key(event: KeyEvent, is_turned: Bool) {
  layout = draft.made?.layout else return
  here = @place else layout.mills[0].center
  order = keys.read(event, here, is_turned) else return
  match order {
    :mark => mark(layout, here)
    :cancel => cancel()
    :move_to(next) => @place = next
    :delete => if doomed(layout) is some(piece) { remove(piece) }
  }
}

// Delete removes the piece under the cursor, or the selected one if that's being carried or was
// clicked.
fn doomed(layout: Layout) -> Piece? {
  if @place is some(here) and not @is_keyed { piece_at(layout, here) } else { draft.selected }
}

fn mark(layout: Layout, here: Spot) {
  @place = here
  if @is_keyed { return finish() }
  if @held is not :lifted { return }
  piece = if @tool == :move { piece_at(layout, here) } else { none }
  edits.change(layout, piece)
  if (@tool != :move or piece is not none) and check_room() { @keyed_from = here }

  // A mill has no second end to mark.
  if @tool == :mill { finish() }
}
