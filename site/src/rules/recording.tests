import random
import sha256

import ./ant { Ant }
import ./fixtures { draw_at_once, draw_by_hand, exit, wait_ticks }
import ./geometry { cell_count, field_height, field_width, full_turn, grains }
import ./levels { levels }

type Move = wait(ticks: u8) | begin(x: u8, y: u8) | extend(x: u8, y: u8)

fn replayed(recording: Recording, until: Int) -> Round {
  var round = Round(levels[recording.level])
  lay_due(recording.dabs, edit round)
  while round.tick < until and not round.is_over() {
    round.advance()
    lay_due(recording.dabs, edit round)
  }

  round
}

test "whatever the player does, their link plays out to the very same round" (moves: [Move; 5]) {
  set_time_limit(120s)
  var round = Round(levels[0])
  draw_at_once(edit round, [point(318, 301), point(350, 298)])
  for move in moves {
    match move {
      :wait(ticks) => for _ in 0..ticks / 16 { round.advance() }
      :begin(x, y) => _ = round.begin_stroke(point(Int(x) * 4, Int(y) * 3))
      :extend(x, y) => round.extend_stroke(point(Int(x) * 4, Int(y) * 3))
    }
  }

  recording = from_code(Recording { level: 0, dabs: round.dabs }.code()) else panic("a bad code")
  again = replayed(recording, round.tick)
  expect again.dabs == round.dabs and again.world == round.world
}

test "a replay has a stroke from the last tick of the wait, and one from the last of the round" {
  var round = Round(levels[0])
  wait_ticks(edit round, longest_wait - 1)
  draw_by_hand(edit round, [point(600, 420), point(700, 420)])
  wait_ticks(edit round, round.ticks_left() - 1)
  draw_at_once(edit round, exit)
  round.advance()
  expect round.is_over() and round.drops_left() == 1 and round.dabs.last()?.tick == 2698

  recording = from_code(Recording { level: 0, dabs: round.dabs }.code()) else panic("a bad code")
  expect replays_exactly(round, recording.dabs)
}

fn dab(tick: Int, x: Int, step: stroke.Step) -> Dab { Dab { tick, place: point(x, 100), step } }

test "a forged link gets no extra drops, and no stroke that jumps" {
  dabs = [dab(0, 100, 0), dab(0, 400, 1), dab(1, 200, 0), dab(1, 300, 0), dab(2, 500, 0)].list()
  expect replayed(Recording { level: 0, dabs }, 5).dabs.map(it => it.place.x) == [100, 200, 300]
}

test "a link is refused if it's cut short, from another version, or would never begin" {
  code = Recording { level: 7, dabs: [dab(3, 100, 0)] }.code()
  expect from_code(code) == Recording { level: 7, dabs: [dab(3, 100, 0)] }
  for size in 0..code.size { expect from_code(code.first_bytes(size)) is none }

  newer = Link { version: version + 1, level: 0, dabs: [(0, 100, 100, 0)] }
  expect from_code(codec.base64_url(bytes.encode(newer))) is none
  for first in [dab(0, 100, 1), dab(0, 2000, 0), dab(longest_wait, 100, 0)] {
    expect from_code(Recording { level: 0, dabs: [first] }.code()) is none
  }
}

test "no text makes the reader panic" (junk: List<u8>) { _ = from_code(codec.base64_url(junk)) }

// Junk doesn't get past a link's first few bytes, so this damages a real one.
test "a link with any one byte changed is refused, or is a round that begins on a real level" {
  real = bytes.encode(Recording { level: 7, dabs: [dab(3, 300, 0), dab(4, 308, 1)] }.link())
  var opened = 0
  for at in 0..real.size {
    for byte in 0..256 {
      var damaged = copy real
      damaged[at] = u8(byte)
      recording = from_code(codec.base64_url(damaged)) else continue
      first = recording.dabs[0]
      expect recording.level < 8 and recording.dabs.all(it => it.step < 26)
      expect first.step == 0 and first.tick < 1350 and first.place.x < 960 and first.place.y < 720
      opened += 1
    }
  }

  // At each place, one of the bytes is the real one.
  expect opened >= real.size
}

// Links from every version so far, one to a line: the ants that got home, a fingerprint of how the
// round ended, and the link's code. Friends hold links like these, so never change or remove a
// line. If one plays out differently, raise `version`, and add the lines that this prints:
//
//     stet eval -v site/src/rules/recording.stet 'sample_line(each(0..samples().size))'
const old_links: Str = embed "old_links.txt"

fn code_in(line: Str) -> Str { line.cut_last(' ').1 else panic("a line has no code") }

test "an old link is either refused, or ends just as it did" {
  line = old_links.lines()[each(0..old_links.lines().size)]
  if from_code(code_in(line)) is some(recording) {
    expect "{ending(recording)} {code_in(line)}" == line
  }
}

test "this version has all of its sample links, and they still open" {
  opened = old_links.lines().filter_map(line => from_code(code_in(line)))
  expect opened.size >= levels.size + 2
  expect Set.of(opened.map(recording => recording.level)).size == levels.size
}

fn ending(recording: Recording) -> Text {
  round = replayed(recording, Int.max_value())
  (world, nest) = (round.world, round.world.nest)
  var figures: List<Int> = [round.tick, round.dabs.size, round.drops_left(), round.ticks_left()]
  figures.extend([nest.center.x, nest.center.y, nest.radius, longest_wait])
  for ant in world.marching { figures.extend([ant.id, ant.x, ant.y, ant.heading]) }

  // All of the ground counts, since another link might lead the ants over any of it.
  for cell in 0..cell_count {
    figures.extend([world.scent.strength(cell), Int(world.terrain.ground(cell))])
  }

  // So do the steps that no ant happened to take, as in a corner or up against a root.
  var rng = random.new(1)
  for id in 0..20_000 {
    (x, y) = (rng.below(field_width * grains), rng.below(field_height * grains))
    ant = Ant { id, x, y, heading: rng.below(full_turn), lane: rng.between(-10, 10), seed: id + 1 }
    stepped = ant.step(world.terrain, world.scent)
    figures.extend([stepped.x, stepped.y, stepped.heading])
  }

  var bytes_in = List<u8>()
  for figure in figures { bytes_in.put_le32(u32.wrap(figure)) }
  "{world.home} {codec.hex(sha256.sha256(bytes_in)[..8])}"
}

// Each level's hint drawn by hand, The Handrail's drawn at once, and a forgery that tries the
// limits.
fn samples() -> List<Recording> {
  var recordings = List<Recording>()
  for index, level in levels {
    var round = Round(level)
    wait_ticks(edit round, 100 * index)
    for points in level.hint { draw_by_hand(edit round, points) }
    recordings.push(Recording { level: index, dabs: round.dabs })
  }

  var handrail = Round(levels[3])
  draw_at_once(edit handrail, levels[3].hint[0])
  recordings.push(Recording { level: 3, dabs: handrail.dabs })

  last = longest_wait - 1
  gaps = [dab(last, 300, 0), dab(last, 310, 1), dab(last, 309, 1), dab(last, 309, 3)].list()
  extra_drops = List.filled_by(4, i => dab(last + 250 * (i + 1), 960 - 8 * i, 0))
  recordings.push(Recording { level: 1, dabs: gaps + extra_drops })
  recordings
}

fn sample_line(index: Int) -> Text { "{ending(samples()[index])} {samples()[index].code()}" }
