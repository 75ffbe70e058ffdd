import ./levels { levels }
import ./shape { shape }

test "a copy of each of the eight levels differs only in its advice and its hint" {
  original = levels[each(0..levels.size)]
  layout = layout_of(original) else panic("{original.name} can't be copied")
  expect Level { ..layout.level(original.name), advice: original.advice, hint: original.hint }
    == original
}

test "the mills come in just the sizes that the eight levels use" {
  used = levels.flat_map(level => level.mills.map(mill => (mill.ring.radius, mill.ants)))
  expect Set.of(used) == Set.of(MillSize.all.map(size => (size.radius, size.ants)))
}

expect Name.of("") is none
  and Name.of("🐜".repeat(30)) is not none
  and Name.of("a".repeat(31)) is none

fn row_of_knots(count: Int, gap: Int, radius: Int) -> Shape {
  shape(List.filled_by(count, i => (i * gap, 0, radius)))
}

expect is_outline(row_of_knots(31, 40, 84)) and is_outline(row_of_knots(2, 168, 7))
expect not is_outline(row_of_knots(31, 41, 20)) and not is_outline(row_of_knots(32, 10, 20))
expect not is_outline(row_of_knots(2, 40, 85)) and not is_outline(row_of_knots(2, 40, 6))
expect not is_outline(row_of_knots(1, 40, 20)) and not is_outline(row_of_knots(2, 169, 7))
expect not is_outline(row_of_knots(2, Int.max_value(), 20))
expect outlines_of(List.filled(6, row_of_knots(2, 40, 20))) is not none
expect outlines_of(List.filled(7, row_of_knots(2, 40, 20))) is none
