// The pace of a round, and how many ticks are due at each frame.
import ./rules/round { ticks_per_second }

// The player can still draw while the round is paused.
pub var is_paused = false
pub var is_fast = false

// The part of a tick that has gone by since the last whole one.
pub var spare_ticks = 0.0

pub fn toggle_pause() { @is_paused = not @is_paused }

pub fn toggle_fast() { @is_fast = not @is_fast }

pub fn reset_pace() {
  @is_paused = false
  @is_fast = false
}

// A hidden tab gets no frames, so a longer gap than this many milliseconds counts as this one.
const longest_frame = 250.0

// Counts a frame's time. Only whole ticks fall due, so that the frame rate can't change a result.
pub fn ticks_due(milliseconds: F64) -> Int {
  seconds = milliseconds.clamp(0.0, longest_frame) / 1000.0
  @spare_ticks += seconds * F64(ticks_per_second) * (if @is_fast { 4.0 } else { 1.0 })
  var due = 0
  while @spare_ticks >= 1.0 {
    @spare_ticks -= 1.0
    due += 1
  }

  due
}
