// A stroke laid on the grid that it's traced on. A plain stroke's is square. A symmetric one has a
// wheel, since its copies would each meet a square grid at their own angle, and fare differently.
import ./geometry { Point, is_simple }
import ./loops { Loop }
import ./region { Region }
import ./smoothing { smoothed }
import ./square_grid { cell_at, cell_size }
import ./symmetry { Symmetry }
import ./threading { threaded }
import ./wheel { Gate, Wheel, widest_step }

// On a wheel, a body takes the cells that are this near. It's about two, as on the square grid.
const body_reach = 2.5 * cell_size

// `gaps` has how far each cell is from the stroke.
type Layout = square | round(wheel: Wheel, gaps: List<F64>)

// `windings` has how many times the stroke goes round each cell, and `inked` the cells that are
// within two of its line.
pub type Grid { layout: Layout, pub readonly windings: List<Int>, inked: Region }

pub fn Grid.new(stroke: [List<Point>], symmetry: Symmetry) -> Grid {
  if symmetry == :off {
    return Grid {
      layout: :square,
      windings: square_grid.winding_numbers(stroke),
      inked: square_grid.region_along(stroke),
    }
  }

  wheel = Wheel(symmetry, stroke)
  windings = wheel.winding_numbers(stroke)
  inked = wheel.near_changes_of(windings)
  var gaps = wheel.distances(stroke, widest_step)
  wheel.repeat_first_wedge(edit gaps)
  Grid { layout: :round(wheel, gaps), windings, inked }
}

pub fn Grid.region_of(self, has_cell: fn(Int) -> Bool) -> Region {
  Region { cells: List.filled_by(@windings.size, has_cell) }
}

pub fn Grid.taken_by(self, bodies: [List<Point>]) -> Region {
  match @layout {
    :square => square_grid.region_along(bodies)
    :round(wheel, _) => Region {
      cells: wheel.distances(bodies, body_reach).map(gap => gap < body_reach),
    }
  }
}

// The wanted cells that are surrounded by a region.
pub fn Grid.inner_part(self, region: Region, is_wanted: fn(Int) -> Bool) -> Region {
  match @layout {
    :square => square_grid.inner_part(region, is_wanted)
    :round(wheel, _) => wheel.inner_part(region, is_wanted)
  }
}

// The smooth borders of a level that are wanted, given whether each follows the stroke. `uncut` is
// what the level would be with no serpents.
pub fn Grid.outlines(
  self,
  level: Region,
  uncut: Region,
  is_wanted: fn(Bool) -> Bool,
) -> List<List<Point>> {
  claim every outline in result { is_simple(outline) }

  match @layout {
    :square => square_grid.borders(level)
      .filter(ring => is_wanted(@ring_follows_stroke(ring, uncut)))
      .map(smoothed)
    :round(wheel, gaps) => wheel.borders(level)
      .filter(gates => is_wanted(@gates_follow_stroke(gates, uncut)))
      .map(gates => threaded(wheel, gates, @windings, gaps))
      .sorted_by(outline => top_left_of(outline))
  }
}

// The square grid finds its loops in reading order, and that's how equal copies are numbered too.
fn top_left_of(outline: [Point]) -> (Int, Int) {
  places = outline.map(at => (at.y.round().to_int_clamped(), at.x.round().to_int_clamped()))
  places.min() else panic("an outline has points")
}

// The parts of a border that are inside `uncut` were made by a serpent, and the rest were drawn.
fn Grid.ring_follows_stroke(self, ring: Loop, uncut: Region) -> Bool {
  drawn = ring.corners.filter(corner => not square_grid.is_all_round(uncut, corner))
  @are_by_ink(drawn.map(corner => cell_at(corner.x, corner.y)))
}

fn Grid.gates_follow_stroke(self, gates: [Gate], uncut: Region) -> Bool {
  @are_by_ink(gates.filter(gate => not uncut.has(gate.outside)).map(gate => gate.inside))
}

// If a border has no drawn cells, nobody drew it. Those that it has must be by the ink, which they
// aren't once a line that's retraced has pushed a few levels inward.
fn Grid.are_by_ink(self, drawn: [Int]) -> Bool {
  by_ink = drawn.count(cell => @inked.has(cell))
  by_ink > 0 and 8 * by_ink >= drawn.size
}
