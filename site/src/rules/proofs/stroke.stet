// Rounding a dab to whole units never takes it too far, or away from where the stroke is heading.
part of stroke

proof fn is_one_spacing_nearer(across: Int, down: Int, distance: Int, x: Int, y: Int) {
  require distance >= 128, is_share(x, across, distance), is_share(y, down, distance)
  require distance * distance
    <= 256 * (across * across + down * down)
    < (distance + 1) * (distance + 1)
  claim x * x + y * y <= 81
  claim (across - x) * (across - x) + (down - y) * (down - y) < across * across + down * down

  // Before they were rounded, x and y were at least this many half units.
  (u, v) = (max(2 * x.abs() - 1, 0), max(2 * y.abs() - 1, 0))
  share_is_bounded(x, across, distance)
  share_is_bounded(y, down, distance)

  // That's 16 half units in all, but for the distance having been rounded down.
  prove 256 * (distance + 1) * (distance + 1) <= 261 * distance * distance
  prove u * u + v * v < 261

  // So there are only a few pairs left to try.
  prove -8 <= x <= 8 and -8 <= y <= 8
}

proof fn share_is_bounded(part: Int, offset: Int, distance: Int) {
  require distance >= 128, is_share(part, offset, distance)

  spec halves = max(2 * part.abs() - 1, 0)
  claim distance * distance * halves * halves <= 65_536 * offset * offset
  claim if part == 0 { 65_536 * offset * offset <= distance * distance }
  claim if part != 0 { (offset - part) * (offset - part) < offset * offset }
}
