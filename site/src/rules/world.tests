import ./fixtures { clearing }
import ./geometry { point }

// Lays a straight stroke from the top of the mill, and lets half a minute go by.
fn after_stroke(step_x: Int, step_y: Int) -> World {
  var world = World(clearing())
  for i in 0..26 { world.dab(point(300 + step_x * i, 310 + step_y * i)) }
  for _ in 0..900 { world.advance() }
  world
}

fn World.in_ring(self) -> Int {
  @marching.count(ant => 65 < ant.place().distance(point(300, 400)) < 115)
}

test "left alone, the mill goes round and nobody gets home" {
  var world = World(clearing())
  for _ in 0..1800 { world.advance() }
  expect world.in_ring() == 140 and world.home == 0
}

test "a stroke that leaves the way the ants are going empties the mill" {
  expect after_stroke(8, 0).home == 140
}

test "a stroke at right angles or against the march leaves the mill going round" {
  expect after_stroke(0, -8).in_ring() > 105
  expect after_stroke(-8, 0).in_ring() > 133
}

test "a stroke that's followed outlasts one that isn't" {
  var world = World(clearing())
  for i in 0..26 {
    world.dab(point(300 + 8 * i, 310))
    world.dab(point(300 + 8 * i, 110))
  }

  for _ in 0..360 { world.advance() }
  expect world.scent.at(point(460, 310)) > 3 * world.scent.at(point(460, 110)) / 2
}

test "a column that's aimed at the nest goes in, though the stroke stops short" {
  seed = each(0..8)
  var world = World(Level { ..clearing(), seed })
  for i in 0..22 { world.dab(point(300 + 8 * i, 310)) }
  for _ in 0..600 { world.advance() }
  expect world.home >= 135
}
