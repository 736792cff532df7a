// The copies that symmetry makes of a line, and their joins. What they hatch is tested in
// symmetric_hatching.tests.
import ./geometry { point, signed_area }
import ./helpers { closed_box, polygon, spots }

fn outlines_of(symmetry: Symmetry, corners: [(Int, Int)]) -> List<List<Point>> {
  Stroke { line: spots(corners), symmetry }.outlines()
}

test "with no symmetry, a line is its own outline" (line: List<Spot>) {
  expect Stroke { line }.outlines() == [line.map(spot => spot.point())]
}

test "a mirror joins end to end and start to start" {
  expect outlines_of(:mirror, [(550, 200), (800, 500), (600, 800)])
    == [polygon([(550, 200), (800, 500), (600, 800), (400, 800), (200, 500), (450, 200)])]
}

test "a line that ends within 40 mm of its start closes, and its copies go round the same way" {
  symmetry = each(Symmetry.mirror, Symmetry.fold2, Symmetry.fold7)
  line: List<(Int, Int)> = [(300, 300), (450, 300), (450, 450)]
  loops = outlines_of(symmetry, line + [(324, 332)])
  expect loops.size == symmetry.copies and loops.all(outline => signed_area(outline) > 0.0)
  expect outlines_of(symmetry, line + [(324, 333)]).size == 1
}

test "each end joins the nearer neighbor's start, and the clockwise one on a tie" {
  for (end, next_start) in [
    ((600, 400), point(900.0, 500.0)),
    ((499, 400), point(100.0, 500.0)),
    ((500, 400), point(900.0, 500.0)),
    ((500, 500), point(900.0, 500.0)),
    ((500, 700), point(900.0, 500.0)),
  ] {
    expect outlines_of(:fold4, [(500, 100), end])[0][2] == next_start
  }
}

test "with turns, a far point counts as moved in to the rim, even for closing a loop" {
  expect outlines_of(:fold4, [(980, 980)]).flat_map(it => it)
    == polygon([(839, 839), (161, 839), (161, 161), (839, 161)])
  expect outlines_of(:mirror, [(980, 980)]).flat_map(it => it) == polygon([(980, 980), (20, 980)])
  expect outlines_of(:fold4, [(980, 980), (700, 600), (600, 700), (850, 850)]).size == 4
}

// Where a spot belongs in a copy, worked out by its angle and its distance from the middle.
pub fn true_place(symmetry: Symmetry, number: Int, spot: Spot) -> Point {
  (x, y) = (F64(spot.x), F64(spot.y))
  if symmetry is :off | :mirror {
    return point(if number == 0 { x } else { 1000.0 - x }, y)
  }

  radius = min(distance(point(x, y), point(500.0, 500.0)), 480.0)
  angle = (y - 500.0).atan2(x - 500.0) + tau * F64(number) / F64(symmetry.copies)
  point(500.0 + radius * angle.cos(), 500.0 + radius * angle.sin())
}

// The outlines, as the rules word them.
fn true_outlines(line: [Spot], symmetry: Symmetry) -> List<List<Point>> {
  count = symmetry.copies
  var copies = List.filled_by(count, k => line.map(spot => true_place(symmetry, k, spot)))
  (start, end) = (copies[0][0], copies[0][line.size - 1])
  if symmetry == :mirror { copies[1].reverse() }
  if distance(start, end) <= 40.0 + 1e-9 { return copies }
  if count > 2 and distance(end, copies[count - 1][0]) < distance(end, copies[1][0]) - 1e-9 {
    copies = copies[..1] + copies[1..].reversed()
  }

  [copies.flat_map(it => it)]
}

fn is_near(a: [Point], b: [Point]) -> Bool {
  a.size == b.size and every i, at in a { distance(at, b[i]) < 1.0 }
}

test "any stroke's outlines are within a millimeter of the true ones" (
  start: Spot,
  rest: List<Spot>,
  symmetry: Symmetry,
  is_loop: Bool,
) {
  var line = [start] + rest
  if is_loop { line.push(start) }
  made = Stroke { line, symmetry }.outlines()
  expected = true_outlines(line, symmetry)
  expect made.size == expected.size and expected.all(it => made.any(other => is_near(it, other)))
}

// The margin is where a copy could fall off.
test "every copy of the sheet's margin is within a millimeter of its true place" {
  symmetry = Symmetry.all[each(0..13)]
  margin = spots(List.filled_by(961, i => 20 + i).flat_map(at => [(at, 20), (980, at)]))
  for number in 0..symmetry.copies {
    made = symmetry.copy_of(margin, number).map(spot => spot.point())
    expect is_near(made, margin.map(spot => true_place(symmetry, number, spot)))
  }
}

// Each edge is listed both ways, since its direction can't be seen.
fn seen_edges(edges: [(Point, Point)]) -> List<Text> {
  edges.flat_map(((a, b)) => ["{a.x} {a.y} {b.x} {b.y}", "{b.x} {b.y} {a.x} {a.y}"]).sorted()
}

fn edges_along(line: [Point]) -> List<(Point, Point)> {
  List.filled_by(line.size - 1, i => (line[i], line[i + 1]))
}

test "the copies and the joins have just the edges that the outlines have" (
  start: Spot,
  rest: List<Spot>,
  symmetry: Symmetry,
) {
  stroke = Stroke { line: [start] + rest, symmetry }
  copies = List.filled_by(symmetry.copies, k => symmetry.copy_of(stroke.line, k))
  shown = copies.flat_map(line => edges_along(line.map(spot => spot.point()))) + stroke.joins()
  expect seen_edges(shown)
    == seen_edges(stroke.outlines().flat_map(it => edges_along(it + [it[0]])))
}

test "an empty line has no joins, and a closed box has joins of no length" {
  expect Stroke { line: [], symmetry: :fold3 }.joins().is_empty()
  joins = Stroke { line: spots(closed_box(300, 300, 400, 400)), symmetry: :fold3 }.joins()
  expect joins.size == 3 and joins.all(((from, to)) => from == to)
}
