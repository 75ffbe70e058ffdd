// A round, with what has been noted of it for the picture and for the warnings.
import ./geometry { Circle }
import ./level { Level }
import ./round { Round, ticks_per_second }
import ./tracks { Tracks }

pub data Run { round: Round, tracks: Tracks, new_mills: List<Circle> = [] }

pub fn Run.new(level: Level) -> Run {
  round = Round(level)
  Run { tracks: Tracks(round), round }
}

pub fn Run.advance(edit self) {
  @round.advance()
  @tracks.record(@round)
  if @round.tick % ticks_per_second == 0 { @new_mills = @tracks.new_mills(@round) }
}
