test "a 3-4-5 triangle measures the same in either direction" {
  triangle = [point(1.0, 1.0), point(4.0, 1.0), point(4.0, 5.0)]
  expect perimeter(triangle) == 12.0 and area(triangle) == 6.0
  expect middle(triangle).x == 3.0
  expect bend_radius(triangle[0], triangle[1], triangle[2]) == 2.5
  expect perimeter(triangle.reversed()) == 12.0 and area(triangle.reversed()) == 6.0
}

test "the nearest point of an edge is never past its ends" {
  (a, b) = (point(0.0, 0.0), point(10.0, 0.0))
  expect nearest_on_edge(a, b, point(4.0, 7.0)) == point(4.0, 0.0)
  expect nearest_on_edge(a, b, point(-4.0, 7.0)) == a
  expect nearest_on_edge(a, b, point(14.0, 7.0)) == b
  expect nearest_on_edge(a, a, b) == a
}
