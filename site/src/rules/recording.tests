import ./levels { levels }

type Move = wait(ticks: u8) | begin(x: u8, y: u8) | extend(x: u8, y: u8)

fn replayed(recording: Recording, until: Int) -> Round {
  var round = Round(levels[recording.level])
  recording.lay_due(edit round)
  while round.tick < until and not round.is_over() {
    round.advance()
    recording.lay_due(edit round)
  }

  round
}

test "whatever the player does, their link plays out to the very same round" (moves: [Move; 5]) {
  set_time_limit(120s)
  var round = Round(levels[0])
  round.draw_stroke([point(318, 301), point(350, 298)])
  for move in moves {
    match move {
      :wait(ticks) => for _ in 0..ticks / 16 { round.advance() }
      :begin(x, y) => _ = round.begin_stroke(point(Int(x) * 4, Int(y) * 3))
      :extend(x, y) => round.extend_stroke(point(Int(x) * 4, Int(y) * 3))
    }
  }

  recording = from_code(Recording { level: 0, dabs: round.dabs }.code()) else panic("a bad code")
  again = replayed(recording, round.tick)
  expect again.dabs == round.dabs and again.world == round.world
}

fn dab(tick: Int, x: Int, step: stroke.Step) -> Dab { Dab { tick, place: point(x, 100), step } }

test "a forged link gets no extra drops, and no stroke that jumps" {
  dabs = [dab(0, 100, 0), dab(0, 400, 1), dab(1, 200, 0), dab(1, 300, 0), dab(2, 500, 0)].list()
  expect replayed(Recording { level: 0, dabs }, 5).dabs.map(it => it.place.x) == [100, 200, 300]
}

test "a link is refused if it's cut short, from another version, or would never begin" {
  code = Recording { level: 7, dabs: [dab(3, 100, 0)] }.code()
  expect from_code(code) == Recording { level: 7, dabs: [dab(3, 100, 0)] }
  for size in 0..code.size { expect from_code(code.first_bytes(size)) is none }

  newer = Link { version: version + 1, level: 0, dabs: [(0, 100, 100, 0)] }
  expect from_code(codec.base64_url(bytes.encode(newer))) is none
  for first in [dab(0, 100, 1), dab(0, 2000, 0), dab(longest_wait, 100, 0)] {
    expect from_code(Recording { level: 0, dabs: [first] }.code()) is none
  }
}

test "no text makes the reader panic" (junk: List<u8>) { _ = from_code(codec.base64_url(junk)) }
