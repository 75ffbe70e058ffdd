import ./fixtures { exit, played, stray, won_ring }
import ./progress { Best }

fn ring_parcel(has_replay: Bool = false) -> Parcel {
  made = won_ring()
  replay: List<Dab>? = if has_replay { played(made.level(), [stray]).dabs } else { none }
  parcel_of(made, replay) else panic("it's been won")
}

test "either kind of link opens with the same level and solution, and no best result" {
  sent = ring_parcel(has_replay: each(false, true))
  expect from_code(sent.code()) == sent
  expect sent.received() == Made { ..won_ring(), best: Best {}, is_received: true }
}

const alphabet = "ABCDEFGHIJKLMNOPQRSTUVWXYZabcdefghijklmnopqrstuvwxyz0123456789-_+/=. "

test "a link is refused if it's cut short anywhere, or has any one character changed" {
  code = ring_parcel(has_replay: each(false, true)).code()
  for at in 0..code.size {
    expect from_code(code.first_bytes(at)) is none
    for letter in alphabet.bytes {
      var changed = code.bytes.list()
      changed[at] = letter
      expect letter == code[at] or from_code(changed.utf8_lossy()) is none
    }
  }
}

test "a well-formed link is refused if its level couldn't be played, or its solution doesn't win" {
  real = ring_parcel().wire()
  (mill, root) = (real.mills[0], real.roots[0])
  dabs = real.solution.dabs() else never
  jump = Dab { tick: 5, place: point(900, 100), step: 1 }
  forgeries = [
    Wire { ..real, nest: point(860, 420) },
    Wire { ..real, nest: point(430, 400) },
    Wire { ..real, mills: [PlacedMill { ..mill, center: point(100, 400) }] },
    Wire { ..real, mills: List.filled(4, mill) },
    Wire { ..real, mills: [] },
    Wire { ..real, drops: 7 },
    Wire { ..real, seconds: 19 },
    Wire { ..real, seconds: 91 },
    Wire { ..real, name: "" },
    Wire { ..real, name: "a".repeat(31) },
    Wire { ..real, roots: List.filled(7, root) },
    Wire { ..real, roots: [KnotColumns { ..root, radii: [20] }] },
    Wire { ..real, roots: [KnotColumns { ..root, radii: [20, 20, 20, -1] }] },
    Wire { ..real, solution: dab_columns([]) },
    Wire { ..real, solution: dab_columns(dabs + [jump]) },
    Wire { ..real, solution: DabColumns { ..real.solution, ys: [] } },
    Wire { ..real, replay: dab_columns([]) },
    Wire { ..real, replay: dab_columns([jump]) },
    Wire { ..real, version: recording.version + 1 },
  ]

  for forged in forgeries { expect from_code(forged.code()) is none }
  expect from_code(Wire { ..real, drops: 6, seconds: 20 }.code()) is not none

  // Those four mills are too many, whether or not they touch.
  expect Wire { ..real, mills: List.filled(4, mill) }.parcel() is none
}

test "no forgery with one byte changed and a good checksum makes the reader panic" {
  set_time_limit(120s)
  real = bytes.encode(Wire { ..ring_parcel(has_replay: true).wire(), seconds: 20 })
  var opened = 0
  for at in 0..real.size {
    var forged = copy real
    forged[at] ^= u8(1) << (at % 8)
    if from_code(seal(forged)) is some(parcel) {
      expect parcel.received().hint().size > 0
      opened += 1
    }
  }

  expect opened > 0
}
