import random
import ./helpers { are_simple_and_apart, circle, polygon }

test "a thin sliver that runs slantwise is simple, but not if its sides touch or cross" {
  expect has_no_crossing(polygon([(0, 0), (90, 90), (89, 90), (50, 51), (0, 1)]))
  expect not has_no_crossing(polygon([(0, 0), (90, 90), (89, 90), (50, 50), (0, 1)]))
  expect not has_no_crossing(polygon([(0, 0), (90, 90), (89, 90), (50, 49), (0, 1)]))
}

test "edges that are in line are apart unless they overlap" {
  expect has_no_crossing(polygon([(0, 0), (1, 1), (2, 2), (3, 3), (0, 3)]))
  expect not has_no_crossing(polygon([(0, 0), (2, 2), (1, 1), (3, 3), (0, 3)]))
}

test "the check for crossings agrees with a plain search, on a circle with some points moved" {
  var rng = random.new(each(0..200)), outline = circle(500.0, 500.0, 300.0)
  for _ in 0..2 {
    outline[rng.below(outline.size)] += point(rng.float() - 0.5, rng.float() - 0.5) * 60.0
  }

  start = rng.below(outline.size)
  outline[start] =
    outline[(start + 1 + rng.below(3)) % outline.size] + point(rng.float(), rng.float())
  expect has_no_crossing(outline) == are_simple_and_apart([outline])
}
