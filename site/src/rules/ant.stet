// One ant, and the step that it takes at each tick. It doesn't know where home is.
import ./geometry { Heading, Point, direction, full_turn, grains, point, turned }
import ./scent { Scent }
import ./steering { Feeler, Reading, Senses }
import ./terrain { Terrain }

// How far an ant walks in a tick, and how far its feelers reach.
pub const stride = 2
const reach = 28

// The most that the wobble turns an ant in a tick, in half degrees.
const max_wobble = 4

// How far an ant turns on the spot when it has bumped into something.
const pivot = 60

// Each ant keeps a little to one side of a trail, which is what gives a column its width.
pub const widest_lane = 10
pub type Lane = Int where -widest_lane <= it <= widest_lane

// Each ant has its own stream of random numbers, from Park and Miller's generator.
pub const seed_modulus = 2_147_483_647
pub type Seed = Int where 0 <= it < seed_modulus

// x and y are in grains.
pub data Ant { id: Int, x: Int, y: Int, heading: Heading, lane: Lane, seed: Seed }

pub fn Ant.place(self) -> Point {
  // The place that the rules go by is the unit that the ant is drawn in.
  claim if @x >= 0 { result.x * grains <= @x < (result.x + 1) * grains }
  claim if @y >= 0 { result.y * grains <= @y < (result.y + 1) * grains }

  point(@x / grains, @y / grains)
}

// Returns the ant as it is a tick later.
pub fn Ant.step(self, terrain: Terrain, scent: Scent) -> Ant {
  claim result.id == @id and result.lane == @lane and result.seed == next_seed(@seed)
  claim if terrain.is_open(@place()) { terrain.is_open(result.place()) }
  claim (result.x - @x).abs() <= stride * grains and (result.y - @y).abs() <= stride * grains

  // It turns as its feelers decide, give or take its wobble, and takes a stride that way. It stays
  // put, and pivots by 30 degrees, only if the stride would end on blocked ground.
  spec turn = steering.choose(@sense(terrain, scent)).turn
  spec aim = (@heading + turn + wobble(result.seed)).floor_mod(full_turn)
  spec ahead = Ant { ..self, x: @x + direction(aim).x * stride, y: @y + direction(aim).y * stride }
  claim if terrain.is_open(ahead.place()) {
    result.heading == aim and result.x == ahead.x and result.y == ahead.y
  } else {
    angle_between(result.heading, aim) == 60 and result.x == @x and result.y == @y
  }

  // An ant that's walking never swerves by more than nine degrees in a tick.
  claim angle_between(result.heading, @heading) <= 18 or (result.x == @x and result.y == @y)

  seed = next_seed(@seed)
  heading = turned(@heading, steering.choose(@sense(terrain, scent)).turn + wobble(seed))
  way = direction(heading)
  moved = Ant { ..self, x: @x + way.x * stride, y: @y + way.y * stride, heading, seed }
  if terrain.is_open(moved.place()) { return moved }

  // An ant always pivots the same way, so it can't dither in a corner.
  Ant { ..self, heading: turned(heading, if @lane < 0 { -pivot } else { pivot }), seed }
}

fn next_seed(seed: Seed) -> Seed { seed * 48_271 % seed_modulus }

fn wobble(seed: Seed) -> Int {
  // The wobble is never more than two degrees.
  claim -4 <= result <= 4

  seed % (2 * max_wobble + 1) - max_wobble
}

// The smaller angle between two headings, in half degrees.
spec fn angle_between(a: Int, b: Int) -> Int { min((a - b).abs(), full_turn - (a - b).abs()) }

fn Ant.sense(self, terrain: Terrain, scent: Scent) -> Senses {
  claim every feeler: Feeler { result.of(feeler) == @feel(feeler, terrain, scent) }

  Senses {
    ahead: @feel(:ahead, terrain, scent),
    left: @feel(:left, terrain, scent),
    right: @feel(:right, terrain, scent),
    hard_right: @feel(:hard_right, terrain, scent),
    hard_left: @feel(:hard_left, terrain, scent),
  }
}

// A feeler tries the ground on the way to its tip, so that it can't reach over a thin root.
fn Ant.feel(self, feeler: Feeler, terrain: Terrain, scent: Scent) -> Reading {
  // It smells just what's at its tip, unless one of three spots along it is blocked.
  spec is_clear = every distance in [9, 18, 28] { terrain.is_open(@along(feeler, distance)) }
  claim if is_clear {
    result == :open(scent.at(@along(feeler, 28)))
  } else {
    result is :obstacle(_)
  }

  if not terrain.is_open(@along(feeler, reach / 3)) { return :obstacle(0) }
  if not terrain.is_open(@along(feeler, reach * 2 / 3)) { return :obstacle(1) }
  tip = @along(feeler, reach)
  if terrain.is_open(tip) { :open(scent.at(tip)) } else { :obstacle(2) }
}

// No feeler gets farther than this from its ant, either across the field or down it.
const nearby = 39

spec fn is_nearby(ant: Ant, place: Point) -> Bool {
  (place.x - ant.place().x).abs() <= nearby and (place.y - ant.place().y).abs() <= nearby
}

fn Ant.along(self, feeler: Feeler, distance: Int) -> Point {
  require 0 <= distance <= reach
  claim is_nearby(self, result)

  forward = direction(@heading)
  outward = direction(turned(@heading, feeler.angle))
  x = @x - forward.y * @lane + outward.x * distance
  y = @y + forward.x * @lane + outward.y * distance
  point(x / grains, y / grains)
}

// An ant takes the same step in any two worlds whose scent and obstacles agree near it.
pub proof fn steers_by_what_is_nearby(ant: Ant, a: Terrain, b: Terrain, on_a: Scent, on_b: Scent) {
  require every place: Point {
    if is_nearby(ant, place) {
      a.is_open(place) == b.is_open(place) and on_a.at(place) == on_b.at(place)
    }
  }

  claim ant.step(a, on_a) == ant.step(b, on_b)

  // The ant senses the same in both.
  prove every feeler: Feeler { ant.feel(feeler, a, on_a) == ant.feel(feeler, b, on_b) }
  prove ant.sense(a, on_a) == ant.sense(b, on_b)
}
