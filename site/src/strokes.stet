// Drawing strokes in the round that's on screen, and taking them back.
import ./game
import ./rules/geometry { Point }

// This goes up each time that a stroke is taken back.
pub var take_backs = 0

// Whoever begins a stroke is given this, and needs it to carry the stroke on.
pub type Stroke { attempt: Int, take_backs: Int, drops_left: Int }

fn latest() -> Stroke {
  Stroke { attempt: game.attempt, take_backs: @take_backs, drops_left: game.round.drops_left() }
}

// A stroke is over once another has begun, any has been taken back, or the round has started
// afresh. A round extends its latest stroke, whoever began it, so this keeps a drag off any other.
// hand.stet's `let_go` can't do that alone, since a drag goes on when the keys begin a stroke.
pub fn is_latest(stroke: Stroke) -> Bool { stroke == latest() }

pub fn begin(place: Point) -> Stroke? {
  if game.begin_stroke(place) { latest() } else { none }
}

pub fn extend(stroke: Stroke, target: Point) {
  if is_latest(stroke) { game.extend_stroke(target) }
}

pub fn take_back() {
  if game.take_back() { @take_backs += 1 }
}
