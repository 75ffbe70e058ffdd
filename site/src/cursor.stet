// Drawing by keyboard. The arrows move a cursor, and Enter marks a stroke's start and then its end.
import ./game
import ./keyboard { Keyboard }
import ./rules/geometry { Point }
import ./rules/stroke { shortest_stroke }
import ./strokes

const keys = Keyboard { step: 15, fine_step: 3, can_delete: false }

// The cursor only shows once a key has been used.
pub var place: Point? = none
pub var start: Point? = none

task put_away {
  restart on game.attempt, game.is_finished

  cancel()
}

// The cursor stays where it is, ready for another try.
task forget_start {
  restart on strokes.take_backs

  @start = none
}

pub fn cancel() {
  @place = none
  @start = none
}

pub fn press_key(event: KeyEvent, is_turned: Bool) {
  order = keys.read(event, current_place(), is_turned) else return
  match order {
    :mark => mark()
    :cancel => cancel()
    :move_to(next) => @place = next
    :delete => panic("a round has nothing to delete")
  }
}

fn current_place() -> Point { @place else game.round.level.mills[0].ring.center }

fn mark() {
  here = current_place()
  @place = here
  if @start.take() is some(from) {
    if from.distance(here) >= shortest_stroke and strokes.begin(from) is some(stroke) {
      strokes.extend(stroke, here)
    }
  } else if game.can_draw {
    @start = here
  }
}
