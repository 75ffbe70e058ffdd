// What a replay relies on: a round can be retraced, a dab or a tick at a time.
part of round

// A round that's short of a later one isn't over, and accepts the later one's next dab at its tick.
pub proof fn can_catch_up(round: Round, later: Round) {
  require round.leads_to(later)
  claim if round.tick < later.tick { not round.is_over() }
  claim if later.dabs.get(round.dabs.size) is some(next) and next.tick == round.tick {
    round.may_lay(next)
  }

  done = round.dabs.size
  if round.tick < later.tick or done < later.dabs.size {
    was_still_going(later.level, later.dabs, later.tick, done, round.tick)
  }
}

// If there's a world after all of the dabs and ticks, the round was going at each point before.
proof fn was_still_going(level: Level, dabs: [Dab], tick: Int, laid: Int, then: Int) {
  require world_after(level, dabs, tick) is not none, are_in_time_order(dabs)
  require 0 <= laid <= dabs.size, 0 <= then <= tick, laid < dabs.size or then < tick
  require every i, dab in dabs {
    if i < laid { dab.tick <= then } else { then <= dab.tick <= tick }
  }

  claim world_after(level, dabs[..laid], then) is some(world)
    and not has_ended(level, dabs[..laid], then, world)
  decreases dabs.size + tick

  if dabs.last() is some(dab) and dab.tick == tick {
    if laid < dabs.size - 1 or then < tick {
      was_still_going(level, dabs[..dabs.size - 1], tick, laid, then)
    }
  } else if laid < dabs.size or then < tick - 1 {
    was_still_going(level, dabs, tick - 1, laid, then)
  }
}
