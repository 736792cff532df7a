import ./helpers { circle }

test "the head faces the tail, which takes up where the trunk leaves off" {
  // This circle starts at its right and runs down the sheet, so the tail comes from above.
  beads = circle(500.0, 500.0, 300.0)
  Anatomy { scale, head, head_degrees, trunk, tail_outline } = anatomy_of(beads)
  expect scale == 1.0 and head == beads[0] and head_degrees.is_near(-92.0, 1.0)

  (left, right) = (tail_outline[0], tail_outline[tail_outline.size - 1])
  expect distance(left, right).is_near(trunk_width, 1e-6)
  expect distance(geometry.midpoint(left, right), trunk[trunk.size - 1]) < 1e-6
  expect distance(tail_outline[tail_outline.size / 2], head).is_near(2.0, 1e-6)
}

test "a serpent that is nearly tiny is drawn much smaller" {
  expect anatomy_of(circle(500.0, 500.0, 12.0)).scale == 0.4
}
