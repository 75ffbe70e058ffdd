expect toward(point(10, 10), point(100, 10)) == point(18, 10)
expect toward(point(10, 10), point(-20, -30)) == point(5, 4)
expect toward(point(10, 10), point(15, 15)) is none

test "the next dab is about one spacing on, and nearer the target" (x: i16, y: i16) {
  (from, target) = (point(0, 0), point(x, y))
  place = toward(from, target) else {
    expect from.distance(target) < dab_spacing
    return
  }

  expect Dab { tick: 0, place, step: 1 }.follows(Dab { tick: 0, place: from, step: 0 })
  expect place.squared_distance(target) < from.squared_distance(target)
  expect not place.is_within(dab_spacing - 1, from)
}
