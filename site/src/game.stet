// The round that's on the screen, and the clock that drives it.
import ./rules/geometry { Circle, Point }
import ./rules/levels { levels }
import ./rules/outcome { outcome_of }
import ./rules/round { Round, ticks_per_second }
import ./rules/tracks { Tracks }
import ./saved

pub type LevelIndex = Int where 0 <= it < levels.size

pub var level_index = first_unwon_level()
pub var round = Round(levels[@level_index])
pub var tracks = Tracks(@round)
pub var new_mills: List<Circle> = []

pub live is_finished = @round.is_over()

// The part of a tick that has gone by since the last whole one.
pub var spare_ticks = 0.0

fn first_unwon_level() -> LevelIndex {
  levels.find_where(level => saved.best(level).stars == 0) else 0
}

// This goes up each time that the player starts afresh.
pub var attempt = 0

// The player can still draw while the round is paused.
pub var is_paused = false
pub var is_fast = false

pub fn toggle_pause() { @is_paused = not @is_paused }

pub fn toggle_fast() { @is_fast = not @is_fast }

// The first level shows its hint without being asked.
pub var shows_hint = @level_index == 0

pub fn toggle_hint() { @shows_hint = not @shows_hint }

pub fn open_level(index: LevelIndex) {
  @level_index = index
  @shows_hint = index == 0
  start_over()
}

pub live next_level = LevelIndex.of(@level_index + 1)

pub fn start_over() {
  @round = Round(levels[@level_index])
  @tracks = Tracks(@round)
  @new_mills = []
  @is_paused = false
  @is_fast = false
  @attempt += 1
}

pub fn begin_stroke(place: Point) -> Bool { @round.begin_stroke(place) }

pub fn extend_stroke(target: Point) { @round.extend_stroke(target) }

// A hidden tab gets no frames, so a longer gap than this many milliseconds counts as this one.
const longest_frame = 250.0

// Runs as many whole ticks as the time allows, so that the frame rate can't change a result.
pub fn pass_time(milliseconds: F64) {
  if @is_paused { return }
  rate = F64(ticks_per_second) * (if @is_fast { 4.0 } else { 1.0 })
  @spare_ticks += milliseconds.clamp(0.0, longest_frame) * rate / 1000.0
  while @spare_ticks >= 1.0 {
    @spare_ticks -= 1.0
    if not @round.is_over() { tick() }
  }
}

fn tick() {
  @round.advance()
  @tracks.record(@round)
  if @round.tick % ticks_per_second == 0 { @new_mills = @tracks.new_mills(@round) }

  if not @round.is_over() { return }
  if @round.has_begun() {
    saved.record(@round.level, outcome_of(@round))
  } else {
    // A mill drifts if it's left for long enough, so one that nobody has touched is set up again.
    @round = Round(levels[@level_index])
  }
}
