import random

import ./fixtures { ring_copy }
import ./geometry { cell_count, middle_of, point }
import ./layout { MillSize, layout_of, plain_field }
import ./levels { levels }
import ./mill { Spin }
import ./shape { shape }
import ./terrain { Terrain }
import ./world { World }

fn reasons(layout: Layout) -> List<Text> { faults_of(layout).map(fault => fault.reason()) }

fn mill_at(x: Int, y: Int, size: MillSize = :largest) -> PlacedMill {
  PlacedMill { center: point(x, y), size, spin: :clockwise }
}

fn with_mill(x: Int, y: Int) -> List<Text> {
  reasons(Layout { ..ring_copy(), mills: [mill_at(x, y)] })
}

fn with_nest(x: Int, y: Int) -> List<Text> { reasons(Layout { ..ring_copy(), nest: point(x, y) }) }

expect is_playable(plain_field)
expect levels.all(level => layout_of(level) is some(layout) and is_playable(layout))

test with_mill {
  100, 400 => ["Mill 1 touches the edge."]
  125, 400 => ["Mill 1 touches the edge."]
  126, 400 => []
  140, 400 => []
  330, 200 => ["Mill 1 touches root 1."]
  200, 500 => ["Mill 1 touches puddle 1."]
}

// The nest can be inside the ring, so long as it's clear of the band.
test with_nest {
  371, 400 => []
  372, 400 => ["Mill 1 touches the nest."]
  430, 400 => ["Mill 1 touches the nest."]
  488, 400 => ["Mill 1 touches the nest."]
  489, 400 => []
  860, 420 => []
  907, 300 => []
  908, 300 => ["The nest touches the edge."]
  830, 500 => ["The nest touches root 2."]
}

test "two bands that touch are both at fault, even if one ring is inside the other" {
  both: List<Text> = ["Mill 1 touches mill 2.", "Mill 2 touches mill 1."]
  for (x, is_touching) in [(200, true), (402, true), (403, false)] {
    layout = Layout { ..plain_field, mills: [mill_at(200, 400), mill_at(x, 400, size: :smallest)] }
    expect reasons(layout) == if is_touching { both } else { [] }
  }
}

test "two mills that touch are named once, and no other reason is left out" {
  row = [mill_at(200, 400), mill_at(400, 400), mill_at(600, 400)]
  said = reasons_for(faults_of(Layout { ..plain_field, nest: point(850, 100), mills: row }))
  expect said == ["Mill 1 touches mill 2.", "Mill 3 touches mill 2."]

  // Mill 1's one fault is the nest, so it's left to mill 2 to say that they touch.
  crowded = Layout { ..plain_field, nest: point(100, 400), mills: row[..2] }
  expect reasons_for(faults_of(crowded)) == ["Mill 1 touches the nest.", "Mill 2 touches mill 1."]
}

test "a puddle can be inside a ring, and its damp can be on the band" {
  for (radius, is_clear) in [(30, true), (73, true), (74, false)] {
    puddle = shape([(320, 400, radius), (340, 400, radius)])
    expect is_playable(Layout { ..ring_copy(), puddles: [puddle] }) == is_clear
  }
}

test "a mill that's as near a corner as it may be has all of its ants on open ground" {
  (size, spin) = (each(MillSize.all), each(Spin.all))
  near = size.radius + 26
  for center in [point(near, near), point(959 - near, 719 - near)] {
    layout = Layout { ..plain_field, mills: [PlacedMill { center, size, spin }] }
    expect is_playable(layout) and World(layout.level("Corner")).marching.size == size.ants
  }
}

// The ground's cells are 4 units across, so the nearest blocked one can be a little farther off
// than the shape that covers it.
test "a mill is at fault if a blocked cell is in its band, and not if none is near" (seed: u32) {
  var rng = random.new(seed)
  size = MillSize.all[rng.below(5)]
  mill = mill_at(rng.between(90, 500), rng.between(90, 630), size: size)
  (x, y) = (mill.center.x + rng.between(-150, 150), mill.center.y + rng.between(-150, 150))
  root = shape([(x, y, rng.between(8, 40)), (x + rng.between(-40, 40), y + 20, 8)])
  terrain = Terrain([root], [])
  var nearest = 1000.0
  for cell in 0..cell_count {
    if terrain.ground(cell) == :blocked {
      from_center = F64(middle_of(cell).squared_distance(mill.center)).sqrt()
      nearest = min(nearest, (from_center - F64(size.radius)).abs())
    }
  }

  is_clear = mill_fault(Layout { ..plain_field, mills: [mill], roots: [root] }, 0) is none
  expect if is_clear { nearest > 16.0 } else { nearest <= 21.0 }
}
