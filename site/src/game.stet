// The round that's on the screen, and the clock that drives it.
import ./chosen { Choice }
import ./editor/draft
import ./rules/geometry { Point }
import ./rules/play { Play }
import ./rules/recording { is_early }
import ./rules/round { ticks_per_second }
import ./rules/stroke { Dab }

var play = Play(chosen.level())

pub live round = @play.run.round
pub live tracks = @play.run.tracks
pub live new_mills = @play.run.new_mills

// The part of a tick that has gone by since the last whole one.
pub var spare_ticks = 0.0

// This goes up each time that a round starts afresh.
pub var attempt = 0

// This goes up each time that a stroke is taken back.
pub var take_backs = 0

// The player can still draw while the round is paused.
pub var is_paused = false
pub var is_fast = false

// Whether the round was played to its end on an outdated version, and so counted for nothing.
pub var ended_outdated = false

pub live is_finished = @round.is_over()
pub live is_replay = @play.script is not none
pub live can_draw = not @is_replay and @round.drops_left() > 0
pub live can_take_back = @play.can_take_back()

pub fn toggle_pause() { @is_paused = not @is_paused }

pub fn toggle_fast() { @is_fast = not @is_fast }

pub fn open(choice: Choice) {
  chosen.open(choice)
  start_over()
}

pub fn start_over() {
  set_up()
  begin_attempt()
}

// Replays some dabs, on the version of the level that's on screen.
pub fn watch(take script: List<Dab>) {
  @play = Play.replay(chosen.level(), script)
  chosen.hide_hint()
  begin_attempt()
}

// The round has waited behind the editor, and goes on unless its level has changed meanwhile. A new
// name doesn't outdate a round, but a level comes back on screen under the name that it has now.
pub fn resume() {
  is_renamed = chosen.standing is :kept(_, latest) and latest.name != @round.level.name
  if chosen.is_outdated or is_renamed { start_over() }
}

// Puts the ants back on their mills, on the level as it now stands. If that can't be played, its
// editor opens over the older version.
fn set_up() {
  chosen.refresh()
  if chosen.standing is :outdated(id, _, unplayable) { _ = draft.open(unplayable, id) }
  @play = Play(chosen.level())
}

fn begin_attempt() {
  @attempt += 1
  @ended_outdated = false
  @is_paused = false
  @is_fast = false
}

// Whoever begins a stroke is given this, and needs it to carry the stroke on.
pub type Stroke { attempt: Int, take_backs: Int, drops_left: Int }

fn latest_stroke() -> Stroke {
  Stroke { attempt: @attempt, take_backs: @take_backs, drops_left: @round.drops_left() }
}

// A stroke is over once another has begun, any has been taken back, or the round has started
// afresh.
pub fn is_latest(stroke: Stroke) -> Bool { stroke == latest_stroke() }

pub fn begin_stroke(place: Point) -> Stroke? {
  if not @play.begin_stroke(place) { return none }

  // On a made level, the ants may all be home before the first stroke.
  if @round.is_over() { finish() }
  latest_stroke()
}

pub fn extend_stroke(stroke: Stroke, target: Point) {
  if is_latest(stroke) { @play.extend_stroke(target) }
}

pub fn take_back() {
  if not @play.take_back() { return }
  @take_backs += 1

  // Without that stroke, the ants may all be home by now, or the mill due to be set up again.
  if @round.is_over() { finish() }
}

// A hidden tab gets no frames, so a longer gap than this many milliseconds counts as this one.
const longest_frame = 250.0

// Runs as many whole ticks as the time allows, so that the frame rate can't change a result.
pub fn pass_time(milliseconds: F64) {
  if @is_paused { return }
  skip_ahead()
  seconds = milliseconds.clamp(0.0, longest_frame) / 1000.0
  @spare_ticks += seconds * F64(ticks_per_second) * (if @is_fast { 4.0 } else { 1.0 })
  while @spare_ticks >= 1.0 {
    @spare_ticks -= 1.0
    if not @round.is_over() { tick() }
  }
}

// A replay hurries through the wait for its first stroke, a little at each frame.
fn skip_ahead() {
  for _ in 0..60 {
    if @play.script is some(script) and is_early(script, @round) { tick() } else { return }
  }
}

fn tick() {
  @play.advance()
  if @round.is_over() { finish() }
}

fn finish() {
  if not @round.has_begun() {
    // A mill drifts if it's left for long enough, so one that nobody has touched is set up again.
    // The player didn't ask for that, so it's no new attempt: Pause, Fast and the cursor stay.
    set_up()
  } else if not @is_replay {
    @ended_outdated = not chosen.record(@round)
  }
}
