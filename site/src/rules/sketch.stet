// Turns the path of a pointer into a root or a puddle.
import ./geometry { Circle, Point, point }
import ./layout { Outline, Spot, greatest_radius, longest_outline, max_knots }
import ./shape { Shape }

const knot_spacing = longest_outline / (max_knots - 1)

// A path that's shorter than this draws nothing, so that a stray click changes nothing.
const shortest_path = 8

// The eight levels' roots taper to about this.
const tip_radius = 8

pub const least_thickness = 2 * tip_radius
pub const greatest_thickness = 2 * greatest_radius
pub type Thickness = Int where least_thickness <= it <= greatest_thickness

// `spine` has the knots so far, and `tip` is where the pointer has got to since the last of them.
pub type Sketch { thickness: Thickness, spine: List<Point>, length: Int = 0, tip: Point }

pub fn Sketch.new(start: Spot, thickness: Thickness) -> Sketch {
  Sketch { thickness, spine: [start], tip: start }
}

// Carries the sketch on in a straight line, until it gets to `target` or is as long as it may be.
pub fn Sketch.extend(edit self, target: Point) {
  @tip = target
  from = @last_knot()
  distance = from.distance(target)
  for along in knot_spacing..distance + 1 by knot_spacing {
    across = (target.x - from.x) * along / distance
    down = (target.y - from.y) * along / distance
    if not @add_knot(point(from.x + across, from.y + down)) { return }
  }
}

fn Sketch.last_knot(self) -> Point { @spine[@spine.size - 1] }

fn Sketch.add_knot(edit self, place: Point) -> Bool {
  length = @length + place.distance(@last_knot())
  if @spine.size == max_knots or length > longest_outline { return false }
  @spine.push(place)
  @length = length
  true
}

// A root is thickest where it was begun.
pub fn Sketch.root(self) -> Outline? {
  radius = @thickness / 2
  @outline((knot, last) => radius - (radius - tip_radius) * knot / last)
}

// A puddle is narrower at its ends, unless it's too short to have a middle.
pub fn Sketch.puddle(self) -> Outline? {
  radius = @thickness / 2
  @outline((knot, last) => {
    narrowing = max(min(last / 2, 2) - min(knot, last - knot), 0)
    radius - (radius - tip_radius) * narrowing * narrowing / 10
  })
}

fn Sketch.outline(self, radius_at: fn(Int, Int) -> Int) -> Outline? {
  var whole = copy self
  if @tip.distance(@last_knot()) >= shortest_path { _ = whole.add_knot(@tip) }
  last = whole.spine.size - 1
  if last == 0 { return none }
  knots =
    List.filled_by(last + 1, i => Circle { center: whole.spine[i], radius: radius_at(i, last) })
  Outline.of(Shape { knots }) else panic("a sketch is outside the editor's limits")
}
