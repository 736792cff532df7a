fn exits_of(steps: [(Int, Int, Heading)]) -> Map<Corner, Heading> {
  Map.of(steps, ((x, y, heading)) => (Corner { x, y }, heading))
}

fn square_at(x: Int) -> List<(Int, Int, Heading)> {
  [(x, 0, :east), (x + 1, 0, :south), (x + 1, 1, :west), (x, 1, :north)]
}

test "two squares are traced as two loops" {
  loops = trace(exits_of(square_at(0) + square_at(5)))
  expect loops.map(ring => ring.corners.map(corner => corner.x)) == [[0, 1, 1, 0], [5, 6, 6, 5]]
}

test "a dead end, a step straight back and a lasso aren't loops" {
  expect trace(exits_of(square_at(0)[..3])) fails NotALoop {}
  expect trace(exits_of([(0, 0, :east), (1, 0, :west)])) fails NotALoop {}
  expect trace(exits_of([(-1, 0, Heading.east)] + square_at(0))) fails NotALoop {}
}
