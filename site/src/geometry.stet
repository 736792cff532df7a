// Points and outlines. The unit is a millimeter, on a square sheet whose y points down.
import vectors { Vec2 }

pub const sheet_size = 1000.0

pub type Point = Vec2<F64>

pub const sheet_middle = point(sheet_size, sheet_size) / 2.0

pub fn point(x: F64, y: F64) -> Point { Vec2 { x, y } }

pub fn polar(radius: F64, angle: F64) -> Point { point(angle.cos(), angle.sin()) * radius }

pub fn distance(a: Point, b: Point) -> F64 { (b - a).length() }

pub fn midpoint(a: Point, b: Point) -> Point { (a + b) * 0.5 }

// The direction at a right angle to the way from `a` to `b`, or zero if they're the same point.
pub fn normal(a: Point, b: Point) -> Point { point(b.y - a.y, a.x - b.x).normalize_or_zero() }

// The point between `a` and `b` that's nearest to `target`.
pub fn nearest_on_edge(a: Point, b: Point, target: Point) -> Point {
  edge = b - a
  if edge.length_squared() == 0.0 { return a }
  a + edge * ((target - a).dot(edge) / edge.length_squared()).clamp(0.0, 1.0)
}

// An outline is a ring of points, so its last point is followed by its first.
pub fn next_index(index: Int, count: Int) -> Int {
  if index + 1 == count { 0 } else { index + 1 }
}

pub fn previous_index(index: Int, count: Int) -> Int {
  if index == 0 { count - 1 } else { index - 1 }
}

pub fn neighbors(outline: [Point], index: Int) -> (Point, Point) {
  (outline[previous_index(index, outline.size)], outline[next_index(index, outline.size)])
}

// The radius of the circle through three points, which is infinite if they're in line.
pub fn bend_radius(a: Point, b: Point, c: Point) -> F64 {
  sides = ((b - a).length_squared() * (c - b).length_squared() * (a - c).length_squared()).sqrt()
  sides / (2.0 * (b - a).cross(c - b).abs())
}

pub fn perimeter(outline: [Point]) -> F64 {
  var total = 0.0
  for i, at in outline { total += distance(at, outline[next_index(i, outline.size)]) }
  total
}

pub fn middle(points: [Point]) -> Point {
  var total = point(0.0, 0.0)
  for at in points { total += at }
  total / F64(points.size)
}

pub fn area(outline: [Point]) -> F64 { signed_area(outline).abs() }

// It's positive if the outline runs clockwise.
pub fn signed_area(outline: [Point]) -> F64 {
  var doubled = 0.0
  for i, at in outline { doubled += at.cross(outline[next_index(i, outline.size)]) }
  doubled / 2.0
}

// A point is inside if an odd number of edges pass to its right.
pub fn is_inside(at: Point, outline: [Point]) -> Bool {
  var crossings = 0
  for i, from in outline {
    to = outline[next_index(i, outline.size)]
    if (from.y > at.y) == (to.y > at.y) { continue }
    if ((to - from).cross(at - from) > 0.0) == (to.y > from.y) { crossings += 1 }
  }

  crossings % 2 == 1
}

// Whether one edge is wholly to the left of the other, or wholly above it.
pub spec fn is_clear_of(a: Point, b: Point, c: Point, d: Point) -> Bool {
  (a.x < c.x and a.x < d.x and b.x < c.x and b.x < d.x)
    or (a.y < c.y and a.y < d.y and b.y < c.y and b.y < d.y)
}

// Whether the second edge is wholly to one side of the line through the first, by far more than any
// rounding error.
pub spec fn is_beside(a: Point, b: Point, c: Point, d: Point) -> Bool {
  ((b - a).cross(c - a) > 1e-6 and (b - a).cross(d - a) > 1e-6)
    or ((b - a).cross(c - a) < -1e-6 and (b - a).cross(d - a) < -1e-6)
}

// Whether a straight line can be drawn between two edges.
pub spec fn edges_are_apart(outline: [Point], i: Int, j: Int) -> Bool {
  spec after_j = if j + 1 == outline.size { 0 } else { j + 1 }
  after_j == i
    or is_clear_of(outline[i], outline[i + 1], outline[j], outline[after_j])
    or is_clear_of(outline[j], outline[after_j], outline[i], outline[i + 1])
    or is_beside(outline[i], outline[i + 1], outline[j], outline[after_j])
    or is_beside(outline[j], outline[after_j], outline[i], outline[i + 1])
}

// No edge crosses or touches another, apart from the two that it's joined to.
pub spec fn is_simple(outline: [Point]) -> Bool {
  outline.size >= 4 and every j in 2..outline.size {
    every i in 0..j - 1 { edges_are_apart(outline, i, j) }
  }
}
