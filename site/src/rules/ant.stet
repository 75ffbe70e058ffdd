// One ant, and the step that it takes at each tick. It doesn't know where home is.
import ./geometry { Heading, Point, direction, grains, point, turned }
import ./scent { Scent }
import ./steering { Feeler, Reading, Senses }
import ./terrain { Terrain }

// How far an ant walks in a tick, and how far its feelers reach.
pub const stride = 2
const reach = 28

// The most that the wobble turns an ant in a tick, in half degrees.
const max_wobble = 4

// How far an ant turns on the spot when it has bumped into something.
const pivot = 60

// Each ant keeps a little to one side of a trail, which is what gives a column its width.
pub const widest_lane = 10
pub type Lane = Int where -widest_lane <= it <= widest_lane

// Each ant has its own stream of random numbers, from Park and Miller's generator.
pub const seed_modulus = 2_147_483_647
pub type Seed = Int where 0 <= it < seed_modulus

// x and y are in grains.
pub data Ant { id: Int, x: Int, y: Int, heading: Heading, lane: Lane, seed: Seed }

pub fn Ant.place(self) -> Point { point(@x / grains, @y / grains) }

// Returns the ant as it is a tick later.
pub fn Ant.step(self, terrain: Terrain, scent: Scent) -> Ant {
  claim result.id == @id
  claim if terrain.is_open(@place()) { terrain.is_open(result.place()) }
  claim (result.x - @x).abs() <= stride * grains and (result.y - @y).abs() <= stride * grains

  seed = @seed * 48_271 % seed_modulus
  wobble = seed % (2 * max_wobble + 1) - max_wobble
  heading = turned(@heading, steering.choose(@sense(terrain, scent)).turn + wobble)
  way = direction(heading)
  moved = Ant { ..self, x: @x + way.x * stride, y: @y + way.y * stride, heading, seed }
  if terrain.is_open(moved.place()) { return moved }

  // An ant always pivots the same way, so it can't dither in a corner.
  Ant { ..self, heading: turned(heading, if @lane < 0 { -pivot } else { pivot }), seed }
}

fn Ant.sense(self, terrain: Terrain, scent: Scent) -> Senses {
  Senses {
    ahead: @feel(:ahead, terrain, scent),
    left: @feel(:left, terrain, scent),
    right: @feel(:right, terrain, scent),
    hard_right: @feel(:hard_right, terrain, scent),
    hard_left: @feel(:hard_left, terrain, scent),
  }
}

// A feeler tries the ground on the way to its tip, so that it can't reach over a thin root.
fn Ant.feel(self, feeler: Feeler, terrain: Terrain, scent: Scent) -> Reading {
  if not terrain.is_open(@along(feeler, reach / 3)) { return :obstacle(0) }
  if not terrain.is_open(@along(feeler, reach * 2 / 3)) { return :obstacle(1) }
  tip = @along(feeler, reach)
  if terrain.is_open(tip) { :open(scent.at(tip)) } else { :obstacle(2) }
}

// No feeler gets farther than this from its ant, either across the field or down it.
const nearby = 39

spec fn is_nearby(ant: Ant, place: Point) -> Bool {
  (place.x - ant.place().x).abs() <= nearby and (place.y - ant.place().y).abs() <= nearby
}

fn Ant.along(self, feeler: Feeler, distance: Int) -> Point {
  require 0 <= distance <= reach
  claim is_nearby(self, result)

  forward = direction(@heading)
  outward = direction(turned(@heading, feeler.angle))
  x = @x - forward.y * @lane + outward.x * distance
  y = @y + forward.x * @lane + outward.y * distance
  point(x / grains, y / grains)
}

// An ant takes the same step in any two worlds whose scent and obstacles agree near it.
pub proof fn steers_by_what_is_nearby(ant: Ant, a: Terrain, b: Terrain, on_a: Scent, on_b: Scent) {
  require every place: Point {
    if is_nearby(ant, place) {
      a.is_open(place) == b.is_open(place) and on_a.at(place) == on_b.at(place)
    }
  }

  claim ant.step(a, on_a) == ant.step(b, on_b)
}
