// The round that's on the screen, and the clock that drives it.
import ./rules/levels { levels }
import ./rules/round { Round, ticks_per_second }

pub var round = Round(levels[0])

// The part of a tick that has gone by since the last whole one.
pub var spare_ticks = 0.0

// A hidden tab gets no frames, so a longer gap than this many milliseconds counts as this one.
const longest_frame = 250.0

// Runs as many whole ticks as the time allows, so that the frame rate can't change a result.
pub fn pass_time(milliseconds: F64) {
  @spare_ticks += milliseconds.clamp(0.0, longest_frame) * F64(ticks_per_second) / 1000.0
  while @spare_ticks >= 1.0 {
    @spare_ticks -= 1.0
    @round.advance()
  }

  if @round.is_over() { @round = Round(levels[0]) }
}
