import ./fixtures { exit, played, ring_copy, won_ring }
import ./layout { plain_field }

fn ring_copies(count: Int) -> Shelf {
  var shelf = Shelf()
  for _ in 0..count {
    _ = shelf.add(Made { name: "The Ring", layout: ring_copy() })
  }

  shelf
}

test "a round counts toward just one of several levels that are alike" {
  var shelf = ring_copies(3)
  shelf.record(1, played(ring_copy().level("The Ring"), [exit]))
  expect shelf.levels.values().map(level => level.best.stars) == [0, 3, 0]
}

test "a link adds its level once, and a full shelf takes nothing until a level is deleted" {
  sent = Made { ..won_ring(), is_received: true }
  var shelf = ring_copies(20)
  expect shelf.add(sent) is none and shelf.receive(sent) is none and shelf == ring_copies(20)
  var saved = copy shelf.levels
  for id in shelf.erased_by_delete(shelf.levels, 7) { _ = saved.swap_remove(id) }
  shelf = Shelf.gather(saved)
  expect shelf.receive(sent) == 20 and shelf.receive(sent) == 20 and shelf.levels.size == 20
  expect shelf.receive(Made { ..sent, name: "Another" }) is none
}

test "of the levels that tabs saved at once, only a second link to the very same one is left out" {
  own = won_ring()
  sent = Made { ..own, is_received: true }
  (renamed, edited) = (Made { ..sent, name: "Other" }, Made { ..sent, layout: plain_field })
  saved = Map.of([(9, sent), (7, own), (8, own), (5, sent), (6, renamed), (4, edited)], it => it)
  expect Shelf.gather(saved).levels.keys() == [4, 5, 6, 7, 8]
}

test "a Delete also erases what was turned away, so that none comes up in the level's place" {
  sent = Made { ..won_ring(), is_received: true }
  var saved = copy ring_copies(19).levels
  for (id, level) in [(30, sent), (31, sent), (32, won_ring())] { saved[id] = level }
  shelf = Shelf.gather(saved)
  expect shelf.erased_by_delete(saved, 7) == [31, 32, 7]
  expect shelf.erased_by_delete(saved, 30) == [31, 32, 30]
  expect shelf.erased_by_delete(shelf.levels, 7) == [7]
}

test "a level is numbered after those that are there, even if the clock has gone back" {
  var shelf = Shelf()
  shelf.skip_to(20, 7)
  expect shelf.add(won_ring()) == 20_000_007
  shelf.skip_to(10, 3)
  expect shelf.add(won_ring()) == 20_000_011
}
