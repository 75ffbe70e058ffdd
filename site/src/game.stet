// The round that's on the screen, and the clock that drives it.
import ./editor/draft
import ./rules/faults { is_playable }
import ./rules/geometry { Point }
import ./rules/level { Level }
import ./rules/levels { LevelIndex, levels }
import ./rules/made { Made }
import ./rules/outcome { outcome_of }
import ./rules/play { Play }
import ./rules/recording { is_early }
import ./rules/shelf { LevelId }
import ./rules/stroke { Dab }
import ./rules/round { ticks_per_second }
import ./saved
import ./stored

// A made level is held whole, since it may not be kept, or may be changed during the round.
type Choice = built_in(LevelIndex) | custom(Made, kept_as: LevelId?)

var choice = Choice.built_in(first_unwon_level())

pub live level_index: LevelIndex? = if @choice is :built_in(index) { index } else { none }

pub live kept_id: LevelId? = match @choice {
  :built_in(_) => none
  :custom(_, some(id)) if saved.my_levels.levels.has(id) => id
  // Another tab may have opened the same link, and been the one to keep it.
  :custom(held, _) => saved.my_levels.twin_of(held)
}

live kept: Made? = if @kept_id is some(id) { saved.my_levels.levels.get(id) } else { none }

// Whether the level's pieces, drops or time have changed since the round was set up.
pub live is_outdated =
  @choice is :custom(held, _) and @kept is some(kept) and kept.layout != held.layout

// The version that the round is on.
pub live made: Made? = match @choice {
  :built_in(_) => none
  :custom(held, _) => if @is_outdated { held } else { @kept else held }
}

// Whether the round was played to its end on an outdated version, and so counted for nothing.
pub var was_too_late = false

// This goes up each time that a level is opened, or another version of it.
pub var openings = 0

var play = Play(chosen_level())

pub live round = @play.run.round
pub live tracks = @play.run.tracks
pub live new_mills = @play.run.new_mills

// The part of a tick that has gone by since the last whole one.
pub var spare_ticks = 0.0

// This goes up each time that a round starts afresh.
pub var attempt = 0

// This goes up each time that a stroke is taken back.
pub var take_backs = 0

// The player can still draw while the round is paused.
pub var is_paused = false
pub var is_fast = false

// The first level shows its hint without being asked.
pub var shows_hint = @level_index == 0

pub live is_finished = @round.is_over()
pub live is_replay = @play.script is not none
pub live can_draw = not @is_replay and @round.drops_left() > 0
pub live can_take_back = @play.can_take_back()
pub live next_level = if @level_index is some(index) { LevelIndex.of(index + 1) } else { none }

pub live hint: List<List<Point>> = match @choice {
  :built_in(index) => levels[index].hint
  :custom(held, _) => (@made else held).hint()
}

fn chosen_level() -> Level {
  match @choice {
    :built_in(index) => levels[index]
    :custom(held, _) => (@made else held).level()
  }
}

pub fn first_unwon_level() -> LevelIndex {
  levels.find_where(level => saved.best(level).stars == 0) else 0
}

pub fn toggle_pause() { @is_paused = not @is_paused }

pub fn toggle_fast() { @is_fast = not @is_fast }

pub fn toggle_hint() { @shows_hint = not @shows_hint and not @hint.is_empty() }

pub fn open_level(index: LevelIndex) { open(:built_in(index)) }

pub fn open_made(level: Made, kept_as: LevelId?) { open(:custom(level, kept_as)) }

fn open(chosen: Choice) {
  @choice = chosen
  @openings += 1
  @shows_hint = chosen is :built_in(0)
  start_over()
}

pub fn start_over() { start(set_up()) }

// The round waits while the editor is open, and its level may have been edited meanwhile.
pub fn resume() {
  if @kept is some(kept) and kept.level() != @round.level { start_over() }
}

// Every round but a replay starts here, on the level as it now stands. If that can't be played, the
// editor opens over the round.
fn set_up() -> Play {
  stored.read_levels_again()
  if @kept is some(level) {
    if is_playable(level.layout) { take_up(level) } else { _ = draft.open(level, @kept_id) }
  }

  Play(chosen_level())
}

fn take_up(level: Made) {
  if @is_outdated {
    @openings += 1
    @shows_hint = false
  }

  @choice = :custom(level, @kept_id)
}

fn start(take fresh: Play) {
  @play = fresh
  @was_too_late = false
  @is_paused = false
  @is_fast = false
  @attempt += 1
}

// Replays some dabs on the level that's open.
pub fn watch(take script: List<Dab>) {
  start(Play.replay(chosen_level(), script))
  @shows_hint = false
}

// Whoever begins a stroke is given this, and needs it to carry the stroke on.
pub type Stroke { attempt: Int, take_backs: Int, drops_left: Int }

fn latest_stroke() -> Stroke {
  Stroke { attempt: @attempt, take_backs: @take_backs, drops_left: @round.drops_left() }
}

// A stroke is over once another has begun, any has been taken back, or the round has started
// afresh.
pub fn is_latest(stroke: Stroke) -> Bool { stroke == latest_stroke() }

pub fn begin_stroke(place: Point) -> Stroke? {
  if not @play.begin_stroke(place) { return none }

  // On a made level, the ants may all be home before the first stroke.
  if @round.is_over() { finish() }
  latest_stroke()
}

pub fn extend_stroke(stroke: Stroke, target: Point) {
  if is_latest(stroke) { @play.extend_stroke(target) }
}

pub fn take_back() {
  if not @play.take_back() { return }
  @take_backs += 1

  // Without that stroke, the ants may all be home by now, or the mill due to be set up again.
  if @round.is_over() { finish() }
}

// A hidden tab gets no frames, so a longer gap than this many milliseconds counts as this one.
const longest_frame = 250.0

// Runs as many whole ticks as the time allows, so that the frame rate can't change a result.
pub fn pass_time(milliseconds: F64) {
  if @is_paused { return }
  skip_ahead()
  seconds = milliseconds.clamp(0.0, longest_frame) / 1000.0
  @spare_ticks += seconds * F64(ticks_per_second) * (if @is_fast { 4.0 } else { 1.0 })
  while @spare_ticks >= 1.0 {
    @spare_ticks -= 1.0
    if not @round.is_over() { tick() }
  }
}

// A replay hurries through the wait for its first stroke, a little at each frame.
fn skip_ahead() {
  for _ in 0..60 {
    if @play.script is some(script) and is_early(script, @round) { tick() } else { return }
  }
}

fn tick() {
  @play.advance()
  if @round.is_over() { finish() }
}

fn finish() {
  if not @round.has_begun() {
    // A mill drifts if it's left for long enough, so one that nobody has touched is set up again.
    @play = set_up()
  } else if not @is_replay {
    record()
  }
}

fn record() {
  if @kept_id is some(id) { saved.record_made(id, @round) }
  @was_too_late = @is_outdated
  if @was_too_late { return }
  match edit @choice {
    :built_in(_) => saved.record(@round.level, outcome_of(@round))
    :custom(held, _) => held.record(@round)
  }
}
