// Irons out the staircases of a loop on the grid. Steps that don't touch are a whole cell apart,
// and no point strays half a cell from its corner, so this can't make two of them meet.
import ./geometry { Point, is_simple, midpoint, neighbors }
import ./loops { Corner, Loop }
import ./square_grid { cell_size, cells_across, position }

pub fn smoothed(ring: Loop) -> List<Point> {
  require ring.corners.all(is_on_grid)
  claim is_simple(result)

  var outline = ring.corners.map(position)
  for _ in 0..40 {
    invariant stays_near(outline, ring)

    outline = List.filled_by(outline.size, i => {
      (before, after) = neighbors(outline, i)
      eased(ring.corners[i], before, outline[i], after)
    })
  }

  proof stays_simple(outline, ring)
  outline
}

// Moves a point toward its neighbors, but keeps it near its corner.
fn eased(corner: Corner, before: Point, at: Point, after: Point) -> Point {
  proved require is_on_grid(corner)
    and is_on_sheet(before)
    and is_on_sheet(at)
    and is_on_sheet(after)
  claim is_near(result, corner)

  home = position(corner)
  offset = midpoint(at, midpoint(before, after)) - home
  home + offset.map(part => part.clamp(-0.48 * cell_size, 0.48 * cell_size))
}

fn is_on_grid(corner: Corner) -> Bool {
  0 <= corner.x <= cells_across and 0 <= corner.y <= cells_across
}

spec fn is_on_sheet(at: Point) -> Bool { -10.0 <= at.x <= 1010.0 and -10.0 <= at.y <= 1010.0 }

spec fn is_near_line(at: F64, line: Int) -> Bool {
  0 <= line <= cells_across
    and -10.0 <= at <= 1010.0
    and (at - F64(line) * cell_size).abs() <= 0.49 * cell_size
}

spec fn is_near(at: Point, corner: Corner) -> Bool {
  is_near_line(at.x, corner.x) and is_near_line(at.y, corner.y)
}

spec fn stays_near(outline: [Point], ring: Loop) -> Bool {
  outline.size == ring.corners.size
    and every i in 0..outline.size { is_near(outline[i], ring.corners[i]) }
}

// Points that are near different lines of the grid come in the order of those lines.
proof fn keeps_order(a: F64, first: Int, b: F64, second: Int) {
  about is_near_line(a, first), is_near_line(b, second)
  claim if is_near_line(a, first) and is_near_line(b, second) and first < second { a < b }
}

proof fn stays_simple(outline: [Point], ring: Loop) {
  require stays_near(outline, ring)
  claim is_simple(outline)
}
