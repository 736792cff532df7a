import math { pi }
import ./helpers

test "a 3-4-5 triangle measures the same in either direction" {
  triangle = [point(1.0, 1.0), point(4.0, 1.0), point(4.0, 5.0)]
  expect perimeter(triangle) == 12.0 and area(triangle) == 6.0
  expect middle(triangle).x == 3.0
  expect bend_radius(triangle[0], triangle[1], triangle[2]) == 2.5
  expect perimeter(triangle.reversed()) == 12.0 and area(triangle.reversed()) == 6.0
}

test "a regular polygon measures what its formulas say, however many sides it has" {
  radius = each(16.0, 17.0, 100.0, 499.0)
  outline = helpers.circle(500.0, 480.0, radius)
  (sides, half_angle) = (F64(outline.size), pi / F64(outline.size))
  expect perimeter(outline).is_near(2.0 * sides * radius * half_angle.sin(), 1e-8)
  expect area(outline).is_near(sides * radius * radius * half_angle.sin() * half_angle.cos(), 1e-6)
}

test "the nearest point of an edge is never past its ends" {
  (a, b) = (point(0.0, 0.0), point(10.0, 0.0))
  expect nearest_on_edge(a, b, point(4.0, 7.0)) == point(4.0, 0.0)
  expect nearest_on_edge(a, b, point(-4.0, 7.0)) == a
  expect nearest_on_edge(a, b, point(14.0, 7.0)) == b
  expect nearest_on_edge(a, a, b) == a
}

test "a point is inside an outline but not in its bay, whichever way it runs" {
  cup = helpers.polygon([(0, 0), (2, 0), (3, 4), (4, 0), (6, 0), (6, 6), (0, 6)])
  expect signed_area(cup) == 32.0 and signed_area(cup.reversed()) == -32.0
  for outline in [cup, cup.reversed()] {
    row = [-1.0, 1.0, 3.0, 5.0, 7.0].map(x => is_inside(point(x, 2.0), outline))
    expect row == [false, true, false, true, false]
    expect is_inside(point(1.0, 4.0), outline) and not is_inside(point(3.0, 7.0), outline)
  }
}
