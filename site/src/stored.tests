import ./rules/fixtures { ring_copy, won_ring }

test "a level reads back as it was stored, with what it has earned" {
  entry = Entry {
    level: each(some(won_ring()), some(Made { name: "New", layout: ring_copy() }), none),
  }

  expect json.try_decode<Entry>(json.encode(entry)) == entry
}
