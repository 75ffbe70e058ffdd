import ./fixtures { exit, ring_copy, slip }
import ./geometry { point }
import ./layout { Layout }
import ./levels { levels }
import ./outcome { outcome_of }
import ./round { longest_wait }

const corner: List<Point> = [point(900, 690), point(930, 690)]

// This one begins on The Ring's mill, and leads its ants away from the nest.
const astray: List<Point> = [point(318, 301), point(420, 200)]

fn draw(edit play: Play, points: [Point]) {
  if play.begin_stroke(points[0]) { play.extend_stroke(points[1]) }
}

fn run_to(edit play: Play, tick: Int) {
  while play.run.round.tick < tick and not play.run.round.is_over() { play.advance() }
}

// The ants home, the tick and the stars, once the round has ended.
fn ending(edit play: Play) -> (Int, Int, Int) {
  while not play.run.round.is_over() { play.advance() }
  (play.run.round.world.home, play.run.round.tick, outcome_of(play.run.round).stars())
}

// The plain way to get a round with just some dabs, from its very start.
fn replayed(level: Level, dabs: [Dab], tick: Int) -> Run {
  var replay = Play.replay(level, dabs)
  run_to(edit replay, tick)
  replay.run
}

test "once the only stroke is taken back, the clock waits for a first stroke again" {
  var play = Play(levels[0])
  expect not play.take_back()
  draw(edit play, slip)
  expect play.take_back() and play == Play(levels[0])
  run_to(edit play, 60)
  expect play.run.round.ticks_left() == 45 * 30
  draw(edit play, exit)
  expect ending(edit play) == (150, 553, 3)
}

test "a drop that's taken back counts as spare, and an ended round keeps its strokes" {
  var play = Play(levels[0])
  for points in [exit, slip, corner] { draw(edit play, points) }
  var untouched = copy play
  expect play.take_back() and play.run.round.drops_left() == 1
  expect ending(edit play) == (150, 482, 3) and ending(edit untouched) == (150, 482, 2)
  expect not play.take_back()
}

test "a slip at tick 60 that's taken back at tick 90 leaves no trace" {
  var play = Play(levels[0])
  draw(edit play, exit)
  dabs = copy play.run.round.dabs
  run_to(edit play, 60)
  draw(edit play, slip)
  run_to(edit play, 90)
  expect play.take_back() and play.run == replayed(levels[0], dabs, 90)
  expect play.run.round.drops_left() == 2 and ending(edit play) == (150, 482, 3)
}

test "on a level with one drop, it can be spent again" {
  var play = Play(Layout { ..ring_copy(), drops: 1 }.level("One drop"))
  draw(edit play, slip)
  expect play.take_back()
  draw(edit play, exit)
  expect ending(edit play) == (150, 482, 2)
}

test "ants that a slip led astray are put where they would have been, even with others home" {
  var play = Play(levels[0])
  draw(edit play, exit)
  dabs = copy play.run.round.dabs
  run_to(edit play, 250)
  draw(edit play, astray)
  run_to(edit play, 330)
  without = replayed(levels[0], dabs, 330)
  expect play.run.round.world.home > 0
    and play.run.round.world.marching != without.round.world.marching
  expect play.take_back() and play.run == without
  expect ending(edit play) == (150, 482, 3)
}

// This one carries `exit` on toward the nest.
const onward: List<Point> = [point(520, 274), point(640, 255)]

fn counts(play: Play) -> (Int, Int, Int) {
  round = play.run.round
  (round.world.home, round.world.marching.size, round.drops_left())
}

test "a stroke can be taken back at every tick, though it has brought ants home sooner" {
  var play = Play(levels[0])
  for points in [exit, onward] { draw(edit play, points) }
  var left_alone = copy play
  while not left_alone.run.round.is_over() {
    expect left_alone.can_take_back()
    left_alone.advance()
  }

  expect ending(edit left_alone) == (150, 484, 3)
  run_to(edit play, 155)
  expect counts(play) == (3, 147, 1)
  expect play.take_back() and counts(play) == (1, 149, 2)
  expect ending(edit play) == (150, 482, 3)
  expect play.run == replayed(levels[0], play.run.round.dabs, 482)
}

test "taking back the only stroke puts the ants that it brought home back on the mill" {
  var play = Play(levels[0])
  draw(edit play, exit)
  run_to(edit play, 300)
  expect counts(play) == (71, 79, 2)
  expect play.take_back() and counts(play) == (0, 150, 3)
  expect play.run.round.ticks_left() == 45 * 30 and not play.can_take_back()
  draw(edit play, exit)
  expect ending(edit play) == (150, 776, 3)
}

test "a round that would have been won by now without the slip ends when it's taken back" {
  var play = Play(levels[0])
  draw(edit play, exit)
  run_to(edit play, 60)
  draw(edit play, [point(318, 301), point(378, 241)])
  run_to(edit play, 600)
  expect play.take_back() and play.run.round.is_over() and ending(edit play) == (150, 482, 3)
}

test "with its only stroke taken back after 45 seconds, a round is one that nobody played" {
  var play = Play(levels[0])
  run_to(edit play, 1300)
  draw(edit play, slip)
  run_to(edit play, 1400)
  expect play.take_back() and play.run.round.tick == longest_wait
  expect play.run.round.is_over() and not play.run.round.has_begun()
}

test "a replay's strokes can't be taken back, or added to" {
  var play = Play(levels[0])
  draw(edit play, slip)
  var replay = Play.replay(levels[0], play.run.round.dabs)
  expect not replay.take_back() and not replay.begin_stroke(exit[0])
  expect replay.run == play.run
}

type Aim = homeward | away | far
type Move = begin(Aim) | extend(Aim) | pass(u8) | take_back
type Moves = List<Move> where it.size <= 14

fn points_of(aim: Aim) -> List<Point> {
  match aim {
    :homeward => exit
    :away => astray
    :far => slip
  }
}

test "taking back agrees with replaying all but the last stroke from the start" (moves: Moves) {
  set_time_limit(120s)
  var play = Play(levels[0])
  for move in moves {
    round = copy play.run.round
    match move {
      :begin(aim) => draw(edit play, points_of(aim))
      :extend(aim) => play.extend_stroke(points_of(aim)[1])
      :pass(ticks) => run_to(edit play, round.tick + Int(ticks) % 100)
      :take_back => {
        var expected = copy play.run
        if round.dabs.find_last_where(dab => dab.step == 0) is some(last) and not round.is_over() {
          expected = replayed(levels[0], round.dabs[..last], round.tick)
        }

        expect play.take_back() == (expected.round != round) and play.run == expected
      }
    }
  }
}
