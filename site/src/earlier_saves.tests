import ./rules/fixtures { ring_copy, won_ring }

test "the levels that are left after a Delete read back as they were" {
  unwon = Made { name: "The Ring", layout: ring_copy() }
  var shelf = EarlierShelf {
    levels: Map.of([(0, unwon), (1, won_ring()), (2, unwon)], it => it),
    next_id: 3,
  }

  shelf.remove(2)
  expect shelf.levels.keys() == [0, 1] and shelf.next_id == 3
  expect json.try_decode<EarlierShelf>(json.encode(shelf)) == shelf
}
