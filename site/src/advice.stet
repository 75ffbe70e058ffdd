// One line that says what's going on, or what to do next.
import ./clock
import ./cursor
import ./game

live has_new_mill = not game.new_mills.is_empty()

live advice: Text = if cursor.start is not none {
  "Move to where the stroke should end, and press Enter. Escape cancels it."
} else if cursor.place is not none and not game.round.has_begun() {
  "Move with the arrows, or finely with Shift. Press Enter where the stroke should start."
} else if clock.is_paused {
  if game.can_draw { "Paused. You can still draw." } else { "Paused." }
} else if game.is_replay {
  "This is a replay, with the same strokes at the same ticks. Press Restart to try it yourself."
} else if @has_new_mill {
  "They've started another mill!"
} else if not game.round.has_begun() {
  game.round.level.advice
} else if game.round.drops_left() == 0 {
  "That was your last drop. It's up to the ants now."
} else if game.round.world.home > 0 {
  "They're getting home. Watch for strays."
} else {
  "Ants strengthen any trail that they follow. If the column drifts, draw just ahead of it."
}

pub view Advice() {
  <p class="advice" class.alarm={@has_new_mill} role="status">{@advice}</p>
}
