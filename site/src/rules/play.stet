// A round as it's played or replayed, with what's needed to take its strokes back.
import ./geometry { Point }
import ./level { Level }
import ./recording { lay_due }
import ./round { Round }
import ./run { Run }
import ./stroke { Dab }

pub type Play {
  pub readonly run: Run,
  // In a replay, this draws the strokes in place of the player.
  pub readonly script: List<Dab>? = none,
  // A stroke's scent can't just be rubbed out, since ants may have followed it, and the replay
  // would then go another way. So each stroke has a run here in which it was never drawn. The last
  // keeps up with the clock so that it's ready to take over, and taking back a round's only stroke
  // has no ticks to make up. Keeping them all up would slow every frame, so the others wait, and
  // catch up when they become the last.
  fallbacks: List<Run> = [],
}
  claim @fallbacks.size == if @script is none { strokes_in(@run.round.dabs) } else { 0 }
  claim every i, fallback in @fallbacks {
    identical(fallback.round.level, @run.round.level)
      and fallback.round.tick <= @run.round.tick
      and strokes_in(fallback.round.dabs) == i
      and stops_before_a_stroke(fallback.round.dabs, @run.round.dabs)
  }
  claim every later in 0..@fallbacks.size {
    every earlier in 0..later {
      @fallbacks[earlier].round.tick <= @fallbacks[later].round.tick
    }
  }
  claim if @fallbacks.last() is some(fallback) {
    fallback.round.tick == @run.round.tick or fallback.round.is_over()
  }
  // The count of ants home falls only when a stroke is taken back.
  claim every method {
    @run.round.world.home >= old @run.round.world.home
      or @run.round.dabs.size < old @run.round.dabs.size
  }

spec fn strokes_in(dabs: [Dab]) -> Int { dabs.count(dab => dab.step == 0) }

// Whether `kept` is the first few strokes of `all`, whole and unchanged, but not all of them.
spec fn stops_before_a_stroke(kept: [Dab], all: [Dab]) -> Bool {
  kept.size < all.size and kept == all[..kept.size] and all[kept.size].step == 0
}

// Whether `other` has all of the round's strokes but the latest, on the same level. It's at the
// same tick, unless it ended sooner.
spec fn lacks_latest_stroke(other: Round, round: Round) -> Bool {
  identical(other.level, round.level)
    and stops_before_a_stroke(other.dabs, round.dabs)
    and strokes_in(other.dabs) == strokes_in(round.dabs) - 1
    and (other.tick == round.tick or (other.tick < round.tick and other.is_over()))
}

pub fn Play.new(level: Level) -> Play { Play { run: Run(level) } }

pub fn Play.replay(level: Level, take script: List<Dab>) -> Play {
  var run = Run(level)
  lay_due(script, edit run.round)
  Play { run, script }
}

pub fn Play.advance(edit self) {
  // Keeping the fallbacks up changes neither the round's clock nor the player's strokes.
  claim if old @run.round.is_over() {
    identical(self, old self)
  } else {
    @run.round.tick == old @run.round.tick + 1
  }

  claim if @script is none { @run.round.dabs == old @run.round.dabs }

  if @run.round.is_over() { return }
  @run.advance()
  if @script is some(script) { lay_due(script, edit @run.round) }
  catch_up(edit @fallbacks, @run.round.tick)
}

fn catch_up(edit fallbacks: List<Run>, tick: Int) {
  if fallbacks.is_empty() { return }
  edit latest = fallbacks[fallbacks.size - 1]
  while latest.round.tick < tick and not latest.round.is_over() { latest.advance() }
}

// Spends a drop. Returns false if there's none to spend, or if this is a replay.
pub fn Play.begin_stroke(edit self, place: Point) -> Bool {
  spec dab = Dab { tick: old @run.round.tick, place, step: 0 }
  claim result == (@script is none and (old @run.round).may_lay(dab))
  claim if result {
    @run.round.dabs == old @run.round.dabs + [dab]
  } else {
    identical(self, old self)
  }

  if @script is not none { return false }
  before = copy @run
  if not @run.round.begin_stroke(place) { return false }
  @fallbacks.push(before)
  true
}

pub fn Play.extend_stroke(edit self, target: Point) { @run.round.extend_stroke(target) }

pub fn Play.can_take_back(self) -> Bool {
  // An ended round stays ended, and a replay can't be tampered with. Nothing else is refused.
  claim result == (@script is none and not @run.round.is_over() and @run.round.dabs.size > 0)

  not @run.round.is_over() and not @fallbacks.is_empty()
}

// Goes on as if the latest stroke had never been drawn. The round may then have ended already.
pub fn Play.take_back(edit self) -> Bool {
  spec before = old @run.round
  claim result == (old self).can_take_back()
  claim if not result { identical(self, old self) }

  // It gives back exactly one drop, and leaves the earlier strokes as they were drawn.
  claim if result {
    @run.round.drops_left() == before.drops_left() + 1 and lacks_latest_stroke(@run.round, before)
  }

  if not @can_take_back() { return false }
  @run = @fallbacks.pop() else never
  catch_up(edit @fallbacks, @run.round.tick)
  true
}
