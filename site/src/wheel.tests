import ./helpers { distance_to, next_copy, turns_round }
import ./spot { Spot }
import ./symmetry { Stroke }

// Some 200 cells, from all over the wheel.
fn sample_of(wheel: Wheel) -> List<Int> {
  List.filled_by(200, i => i * i * wheel.cell_count() / 40_000)
}

test "a cell's copy is a cell, and has the same winding number" (
  line: List<Spot>,
  symmetry: Symmetry,
) {
  stroke = Stroke { line, symmetry }.outlines()
  wheel = Wheel(symmetry, stroke)
  windings = wheel.winding_numbers(stroke)
  for cell in sample_of(wheel) {
    moved = next_copy(symmetry, wheel.position(cell))
    var found = Set<Int>()
    wheel.visit_near(moved, 0.01, (other, _) => { _ = found.add(other) })
    expect found.size == 1
    for other in found {
      expect distance(wheel.position(other), moved) < 1e-6 and windings[other] == windings[cell]
    }
  }
}

test "winding numbers and distances agree with a plain search" (
  line: List<Spot>,
  symmetry: Symmetry,
) {
  stroke = Stroke { line, symmetry }.outlines()
  wheel = Wheel(symmetry, stroke)
  (windings, gaps) = (wheel.winding_numbers(stroke), wheel.distances(stroke, 20.0))
  for cell in sample_of(wheel) {
    at = wheel.position(cell)
    var gap = 20.0
    for outline in stroke { gap = min(gap, distance_to(outline, at)) }
    expect gaps[cell].is_near(gap, 1e-9)

    // Two copies may each be a millimeter out.
    if gap > 2.0 {
      expect windings[cell] == -stroke.sum(outline => turns_round(outline, at))
    }
  }
}
