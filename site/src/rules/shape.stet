// The outline of a root or a puddle.
import ./geometry { Circle, point }

// A shape runs through two or more knots, and its width changes evenly from each to the next.
pub data Shape { knots: List<Circle> }

// Each knot is written as its x, its y and its radius.
pub fn shape(knots: [(Int, Int, Int)]) -> Shape {
  Shape { knots: knots.map(((x, y, radius)) => geometry.circle(x, y, radius)) }
}

pub const slices_per_knot = 24

// The shape as a row of overlapping discs along a smooth curve. They're both what stops the ants
// and what's drawn, so the two can't disagree.
pub fn Shape.slices(self) -> List<Circle> {
  last = @knots.size - 1
  var slices = List<Circle>()
  for i in 0..last {
    (a, b, c, d) = (@knots[max(i - 1, 0)], @knots[i], @knots[i + 1], @knots[min(i + 2, last)])
    for step in 0..=slices_per_knot {
      x = spline(a.center.x, b.center.x, c.center.x, d.center.x, step)
      y = spline(a.center.y, b.center.y, c.center.y, d.center.y, step)
      radius = b.radius + (c.radius - b.radius) * step / slices_per_knot
      slices.push(Circle { center: point(x, y), radius })
    }
  }

  slices
}

// A Catmull-Rom curve, which goes from b to c as the steps go by.
fn spline(a: Int, b: Int, c: Int, d: Int, step: Int) -> Int {
  n = slices_per_knot
  cubic = (3 * (b - c) + d - a) * step * step * step
  square = (2 * a - 5 * b + 4 * c - d) * step * step * n
  b + (cubic + square + (c - a) * step * n * n) / (2 * n * n * n)
}
