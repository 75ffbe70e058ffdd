import ./fixtures { exit, played, ring_copy, slip, won_ring }
import ./geometry { point }

test "a copy of The Ring has no hint until it's won, and plays just as level 1 does" {
  var made = Made { name: "The Ring", layout: ring_copy() }
  expect not made.is_won() and made.hint() == []
  round = played(made.level(), [exit])
  expect round.tick == 482 and round.world.home == 150
  made.record(round)
  expect made.best == Best { stars: 3, home: 150 } and made.solution == round.dabs
  expect made.hint() == [round.dabs.map(dab => dab.place)]
}

test "a new name keeps the solution, any other edit takes it away, and Undo brings it back" {
  var made = won_ring()
  renamed = Made { ..made, name: "Mine" }
  made.revise(Made { name: "Mine", layout: made.layout })
  expect made == renamed

  one_drop = Made { name: "Mine", layout: Layout { ..made.layout, drops: 1 } }
  made.revise(one_drop)
  expect not made.is_won() and made.best == Best { stars: 0, home: 0 }
  made.revise(renamed)
  expect made == renamed

  made.revise(one_drop)
  made.record(played(made.level(), [exit]))
  expect made.is_won() and made.best == Best { stars: 2, home: 150 }
}

test "with the nest at (860, 420), the stroke gets 8 home and doesn't win" {
  var made = Made { name: "Far", layout: Layout { ..ring_copy(), nest: point(860, 420) } }
  round = played(made.level(), [exit])
  expect round.tick == 1350 and round.world.marching.size == 142
  made.record(round)
  expect not made.is_won() and made.best == Best { stars: 0, home: 8 }

  // Nor does a round from before the nest was moved, which another tab might finish.
  made.record(played(ring_copy().level("Far"), [exit]))
  expect not made.is_won() and made.best.home == 8
}

test "the solution is the maker's first round with the most stars, and never a friend's" {
  var made = Made { name: "The Ring", layout: ring_copy() }
  wasteful = played(made.level(), [exit, slip, slip])
  (first, second) = (played(made.level(), [exit, slip]), played(made.level(), [exit]))
  made.record(wasteful)
  expect made.best.stars == 2 and made.hint().map(points => points.size) == [26, 3, 3]

  var sent = Made { ..made, best: Best {}, is_received: true }
  for round in [first, second, wasteful] {
    made.record(round)
    sent.record(round)
    expect made.solution == first.dabs and sent.solution == wasteful.dabs
    expect made.best.stars == 3 and sent.best.stars == 3
  }
}
