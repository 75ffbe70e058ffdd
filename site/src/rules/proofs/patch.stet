// The triangle inequality, in squares, since the rules take no square roots.
part of patch

// Two patches that share a place are within reach of each other, and `b` isn't in the hole of `a`.
proof fn shared_place_bounds_gap(a: Patch, b: Patch, place: Point) {
  require a.has(place), b.has(place)
  claim squared_gap(a.center, b.center) <= (a.outer + b.outer) * (a.outer + b.outer)

  spec room = a.inner - b.outer
  claim room <= 0 or squared_gap(a.center, b.center) >= room * room

  (x, y) = (place.x - b.center.x, place.y - b.center.y)
  triangle(a.center.x - place.x, a.center.y - place.y, a.outer, x, y, b.outer)
  if room > 0 and squared_gap(a.center, b.center) < room * room {
    triangle(b.center.x - a.center.x, b.center.y - a.center.y, room, x, y, b.outer)
  }
}

// (a, b) is at most r long, and (c, d) at most s.
proof fn triangle(a: Int, b: Int, r: Int, c: Int, d: Int, s: Int) {
  require r >= 0, s >= 0, a * a + b * b <= r * r, c * c + d * d <= s * s

  spec sum = (a + c) * (a + c) + (b + d) * (b + d)
  claim sum <= (r + s) * (r + s)
  claim if a * a + b * b < r * r { sum < (r + s) * (r + s) }

  (dot, cross) = (a * c + b * d, a * d - b * c)

  // This is Lagrange's identity, which bounds the dot product.
  prove dot * dot + cross * cross == (a * a + b * b) * (c * c + d * d)
  root_is_bounded(dot, a * a + b * b, r, c * c + d * d, s)
}

proof fn root_is_bounded(root: Int, p: Int, r: Int, q: Int, s: Int) {
  require r >= 0, s >= 0, 0 <= p <= r * r, 0 <= q <= s * s, root * root <= p * q
  claim root <= r * s

  prove p * q <= (r * r) * (s * s)
}
