// Shapes to test with, and slow, plain answers to questions about them.
import math { tau }
import ./geometry { Point, area, distance, nearest_on_edge, point, polar, sheet_middle }
import ./spot { Spot }
import ./symmetry { Symmetry }

pub fn polygon(corners: [(Int, Int)]) -> List<Point> {
  corners.map(((x, y)) => point(F64(x), F64(y)))
}

pub fn box(left: Int, top: Int, right: Int, bottom: Int) -> List<Point> {
  polygon([(left, top), (right, top), (right, bottom), (left, bottom)])
}

pub fn spots(corners: [(Int, Int)]) -> List<Spot> { polygon(corners).map(Spot.nearest) }

// A box's corners, ending where they began.
pub fn closed_box(left: Int, top: Int, right: Int, bottom: Int) -> List<(Int, Int)> {
  [(left, top), (right, top), (right, bottom), (left, bottom), (left, top)]
}

pub fn circle(x: F64, y: F64, radius: F64) -> List<Point> {
  count = radius.to_int_clamped(16, 500)
  List.filled_by(count, i => {
    angle = tau * F64(i) / F64(count)
    point(x + radius * angle.cos(), y + radius * angle.sin())
  })
}

pub fn encloses(outline: [Point], at: Point) -> Bool {
  var is_inside = false
  for i, a in outline {
    b = outline[(i + 1) % outline.size]
    if (a.y > at.y) != (b.y > at.y) and at.x < a.x + (b.x - a.x) * (at.y - a.y) / (b.y - a.y) {
      is_inside = not is_inside
    }
  }

  is_inside
}

pub fn distance_to(outline: [Point], at: Point) -> F64 {
  var least = F64.infinity()
  for i, from in outline {
    least = min(least, distance(at, nearest_on_edge(from, outline[(i + 1) % outline.size], at)))
  }

  least
}

// How many times a line goes clockwise round a point, found by adding up the angles that it sweeps.
pub fn turns_round(line: [Point], at: Point) -> Int {
  var swept = 0.0
  for i, from in line {
    (a, b) = (from - at, line[(i + 1) % line.size] - at)
    swept += a.cross(b).atan2(a.dot(b))
  }

  (swept / tau).round().to_int_clamped()
}

// Whether the outlines have these areas, in cm². `tolerance` is a share of each.
pub fn has_areas(outlines: [List<Point>], expected: [F64], tolerance: F64 = 0.02) -> Bool {
  outlines.size == expected.size
    and every i, size in expected { (area(outlines[i]) / 100.0).is_near(size, size * tolerance) }
}

pub fn next_copy(symmetry: Symmetry, at: Point) -> Point {
  if symmetry == :mirror { return point(1000.0 - at.x, at.y) }
  sheet_middle + (at - sheet_middle).rotate(polar(1.0, tau / F64(symmetry.copies)))
}

data Edge { outline: Int, index: Int, from: Point, to: Point }

// Whether no outline crosses or touches itself or another.
pub fn are_simple_and_apart(outlines: [List<Point>]) -> Bool {
  var edges = List<Edge>()
  for number, outline in outlines {
    for index, from in outline {
      edges.push(Edge { outline: number, index, from, to: outline[(index + 1) % outline.size] })
    }
  }

  edges.sort_with((a, b) => min(a.from.x, a.to.x) < min(b.from.x, b.to.x))
  for i, a in edges {
    for b in edges[i + 1..] {
      if min(b.from.x, b.to.x) > max(a.from.x, a.to.x) { break }
      apart = (a.index - b.index).abs()
      is_joined = a.outline == b.outline and (apart == 1 or apart == outlines[a.outline].size - 1)
      if not is_joined and meet(a, b) { return false }
    }
  }

  true
}

fn meet(a: Edge, b: Edge) -> Bool {
  min(a.from.y, a.to.y) <= max(b.from.y, b.to.y)
    and min(b.from.y, b.to.y) <= max(a.from.y, a.to.y)
    and straddles(a, b)
    and straddles(b, a)
}

fn straddles(a: Edge, b: Edge) -> Bool {
  (b.to - b.from).cross(a.from - b.from) * (b.to - b.from).cross(a.to - b.from) <= 0.0
}

test "the check for crossings finds them" {
  expect are_simple_and_apart([box(0, 0, 9, 9), box(2, 2, 5, 5)])
  expect not are_simple_and_apart([box(0, 0, 9, 9), box(2, 2, 15, 5)])
  expect not are_simple_and_apart([box(0, 0, 9, 9), box(9, 9, 15, 15)])
  expect not are_simple_and_apart([polygon([(0, 0), (9, 9), (9, 0), (0, 9)])])
}
