import ./fixtures { exit, played, slip, won_ring }
import ./progress { Best }
import ./sketch { Sketch }

fn ring_parcel(has_replay: Bool = false) -> Parcel {
  made = won_ring()
  replay: List<Dab>? = if has_replay { played(made.level(), [slip]).dabs } else { none }
  parcel_of(made, replay) else panic("it's been won")
}

test "either kind of link opens with the same level and solution, and no best result" {
  sent = ring_parcel(has_replay: each(false, true))
  expect from_code(sent.code()) == sent
  expect sent.received() == Made { ..won_ring(), best: Best {}, is_received: true }
}

const alphabet = "ABCDEFGHIJKLMNOPQRSTUVWXYZabcdefghijklmnopqrstuvwxyz0123456789-_+/=. "

test "a link is refused if it's cut short anywhere, or has any one character changed" {
  code = ring_parcel(has_replay: each(false, true)).code()
  for at in 0..code.size {
    expect from_code(code.first_bytes(at)) is none
    for letter in alphabet.bytes {
      var changed = code.bytes.list()
      changed[at] = letter
      expect letter == code[at] or from_code(changed.utf8_lossy()) is none
    }
  }
}

test "a well-formed link is refused if its level couldn't be played, or its solution doesn't win" {
  real = ring_parcel().wire()
  (mill, root) = (real.mills[0], real.roots[0])
  dabs = real.solution.dabs() else never
  jump = Dab { tick: 5, place: point(900, 100), step: 1 }
  forgeries = [
    Wire { ..real, nest: point(860, 420) },
    Wire { ..real, nest: point(430, 400) },
    Wire { ..real, mills: [PlacedMill { ..mill, center: point(100, 400) }] },
    Wire { ..real, mills: List.filled(4, mill) },
    Wire { ..real, mills: [] },
    Wire { ..real, drops: 7 },
    Wire { ..real, seconds: 19 },
    Wire { ..real, seconds: 91 },
    Wire { ..real, name: "" },
    Wire { ..real, name: "a".repeat(31) },
    Wire { ..real, roots: List.filled(7, root) },
    Wire { ..real, roots: [KnotColumns { ..root, radii: [20] }] },
    Wire { ..real, roots: [KnotColumns { ..root, radii: [20, 20, 20, -1] }] },
    Wire { ..real, solution: dab_columns([]) },
    Wire { ..real, solution: dab_columns(dabs + [jump]) },
    Wire { ..real, solution: DabColumns { ..real.solution, ys: [] } },
    Wire { ..real, replay: dab_columns([]) },
    Wire { ..real, replay: dab_columns([jump]) },
    Wire { ..real, version: recording.version + 1 },
  ]

  for forged in forgeries { expect from_code(forged.code()) is none }
  expect from_code(Wire { ..real, drops: 6, seconds: 20 }.code()) is not none

  // Those four mills are too many, whether or not they touch.
  expect Wire { ..real, mills: List.filled(4, mill) }.parcel() is none
}

test "no forgery with one byte changed and a good checksum makes the reader panic" {
  set_time_limit(120s)
  real = bytes.encode(Wire { ..ring_parcel(has_replay: true).wire(), seconds: 20 })
  var opened = 0
  for at in 0..real.size {
    var forged = copy real
    forged[at] ^= u8(1) << (at % 8)
    if from_code(seal(forged)) is some(parcel) {
      expect parcel.received().hint().size > 0
      opened += 1
    }
  }

  expect opened > 0
}

// This goes down one side of the field and back up, at the greatest length and thickness.
fn longest_sketch(x: Int) -> Sketch {
  var sketch = Sketch(point(x, 40), 168)
  sketch.extend(point(x, 680))
  sketch.extend(point(x, 0))
  sketch
}

// Every list is as long as it can be, and has a number that takes two bytes wherever one can.
fn largest_parcel() -> Parcel {
  layout = Layout {
    nest: point(330, 330),
    mills: [point(330, 520), point(165, 235), point(495, 235)]
      .map(center => PlacedMill { center, size: :largest, spin: :clockwise })
      .list(),
    roots: List.filled_by(6, i => longest_sketch(820 + 10 * i).root() else never),
    puddles: List.filled_by(6, i => longest_sketch(730 + 10 * i).puddle() else never),
    drops: 6,
    seconds: 90,
    seed: 255,
  }

  var made = Made { name: "🐜".repeat(30), layout }
  inward = [(240, 470), (255, 180), (495, 335)].map(
    ((x, y)) => [point(x, y), point(330, 330), point(x, y)].list()
  )
  round = played(made.level(), inward.list() + inward.list(), tick: 300)
  made.record(round)
  parcel_of(made, round.dabs) else panic("only {round.world.home} got home")
}

// test/largest.py opens this link in the built site. To write it again after raising `version`:
//
//     stet eval -v site/src/rules/parcel.stet 'largest_parcel().code()'
const largest_link: Str = embed "largest_link.txt"

test "the largest level's replay link leaves 1,500 of its 8,000 characters for the site's address" {
  set_time_limit(120s)
  largest = largest_parcel()
  expect largest.solution.size == 6 * 26 and largest.replay?.size == 6 * 26
  expect (largest.layout.roots + largest.layout.puddles).all(it => it.knots.size == 31)
  expect largest.code().size <= 6500 and from_code(largest.code()) == largest
  expect from_code(largest_link.trim()) == largest
}
