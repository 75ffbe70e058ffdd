// The round that's on screen: how it starts, moves on and ends.
import ./chosen { Choice }
import ./clock
import ./editor/opening
import ./rules/geometry { Point }
import ./rules/play { Play }
import ./rules/recording { is_early }
import ./rules/stroke { Dab }

var play = Play(chosen.level())

pub live round = @play.run.round
pub live tracks = @play.run.tracks
pub live new_mills = @play.run.new_mills

// This goes up each time that a round starts afresh.
pub var attempt = 0

// Whether the round was played to its end on an outdated version, and so counted for nothing.
pub var ended_outdated = false

pub live is_finished = @round.is_over()
pub live is_replay = @play.script is not none
pub live can_draw = not @is_replay and @round.drops_left() > 0
pub live can_take_back = @play.can_take_back()

pub fn open(choice: Choice) {
  chosen.open(choice)
  start_over()
}

pub fn start_over() {
  set_up()
  begin_attempt()
}

// Replays some dabs, on the version of the level that's on screen.
pub fn watch(take script: List<Dab>) {
  @play = Play.replay(chosen.level(), script)
  chosen.hide_hint()
  begin_attempt()
}

// The round has waited behind the editor, and goes on unless its level has changed meanwhile. A new
// name doesn't outdate a round, but a level comes back on screen under the name that it has now.
pub fn resume() {
  is_renamed = chosen.standing is :kept(_, latest) and latest.name != @round.level.name
  if chosen.is_outdated or is_renamed { start_over() }
}

// Puts the ants back on their mills, on the level as it now stands. If that can't be played, its
// editor opens over the older version.
fn set_up() {
  chosen.refresh()
  if chosen.standing is :outdated(id, _, unplayable) { _ = opening.open(unplayable, id) }
  @play = Play(chosen.level())
}

fn begin_attempt() {
  @attempt += 1
  @ended_outdated = false
  clock.reset_pace()
}

pub fn pass_time(milliseconds: F64) {
  if clock.is_paused { return }
  skip_ahead()
  for _ in 0..clock.ticks_due(milliseconds) { tick() }
}

// A replay hurries through the wait for its first stroke, a little at each frame.
fn skip_ahead() {
  for _ in 0..60 {
    if @play.script is some(script) and is_early(script, @round) { tick() } else { return }
  }
}

fn tick() {
  if @round.is_over() { return }
  @play.advance()
  finish_if_over()
}

// These three are for strokes.stet, which sees to it that only a stroke's owner carries it on.
pub fn begin_stroke(place: Point) -> Bool {
  if not @play.begin_stroke(place) { return false }

  // On a made level, the ants may all be home before the first stroke.
  finish_if_over()
  true
}

pub fn extend_stroke(target: Point) { @play.extend_stroke(target) }

pub fn take_back() -> Bool {
  if not @play.take_back() { return false }

  // Without that stroke, the ants may all be home by now, or the mill due to be set up again.
  finish_if_over()
  true
}

fn finish_if_over() {
  if not @round.is_over() { return }
  if not @round.has_begun() {
    // A mill drifts if it's left for long enough, so one that nobody has touched is set up again.
    // The player didn't ask for that, so it's no new attempt: Pause, Fast and the cursor stay.
    set_up()
  } else if not @is_replay {
    @ended_outdated = not chosen.record(@round)
  }
}
