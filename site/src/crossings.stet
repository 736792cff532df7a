// Checks that an outline never crosses or touches itself, without trying every pair of its edges.
import ./geometry { Point, edges_are_apart, is_simple, next_index, point, sheet_size }

// A part of the sheet isn't halved again once it has this few edges, or is this narrow.
const few_edges = 16
const narrowest_part = 2.0

pub fn has_no_crossing(outline: [Point]) -> Bool {
  claim if result { is_simple(outline) }

  edges = List.filled_by(outline.size, i => i)
  outline.size >= 4 and are_apart(outline, edges, point(0.0, 0.0), point(sheet_size, sheet_size))
}

// The edges are those in the part of the sheet from `low` to `high`. Two that meet have to be in
// the same half of it.
fn are_apart(outline: [Point], edges: [Int], low: Point, high: Point) -> Bool {
  claim if result {
    every j in edges {
      every i in edges { i + 1 >= j or edges_are_apart(outline, i, j) }
    }
  }

  size = high - low
  if edges.size <= few_edges or size.x < narrowest_part {
    return edges.all(j => edges.all(i => i + 1 >= j or is_pair_apart(outline, i, j)))
  }

  is_wide = size.x > size.y
  half = if is_wide { point(size.x / 2.0, 0.0) } else { point(0.0, size.y / 2.0) }
  cut = low + half
  first = edges.filter(i => not ends_of(outline, i).all(end => precedes(cut, end, is_wide)))
  second = edges.filter(i => not ends_of(outline, i).all(end => precedes(end, cut, is_wide)))
  are_apart(outline, first, low, high - half) and are_apart(outline, second, cut, high)
}

fn ends_of(outline: [Point], edge: Int) -> [Point; 2] {
  [outline[edge], outline[next_index(edge, outline.size)]]
}

fn precedes(a: Point, b: Point, is_across: Bool) -> Bool {
  if is_across { a.x < b.x } else { a.y < b.y }
}

fn is_pair_apart(outline: [Point], i: Int, j: Int) -> Bool {
  after_j = next_index(j, outline.size)
  (a, b, c, d) = (outline[i], outline[i + 1], outline[j], outline[after_j])
  after_j == i or keeps_off(a, b, c, d) or keeps_off(c, d, a, b)
}

// Whether the edge from `c` to `d` is wholly to the right of the other, below it, or beside its
// line.
fn keeps_off(a: Point, b: Point, c: Point, d: Point) -> Bool {
  (c_side, d_side) = ((b - a).cross(c - a), (b - a).cross(d - a))
  (a.x < c.x and a.x < d.x and b.x < c.x and b.x < d.x)
    or (a.y < c.y and a.y < d.y and b.y < c.y and b.y < d.y)
    or (c_side > 1e-6 and d_side > 1e-6)
    or (c_side < -1e-6 and d_side < -1e-6)
}
