// A grid that has a stroke's own symmetry, so that every copy meets it in the same way.
//
// Its cells are points on rings round the middle of the sheet. A ring has as many as the one inside
// it, or twice as many, so they also lie along spokes. The first spoke points straight up.
import math { pi, tau }
import ./geometry {
  Point, distance, nearest_on_edge, next_index, polar, previous_index, sheet_middle,
}
import ./region { Region }
import ./square_grid { cell_size }
import ./symmetry { Symmetry }

// There's no cell inside the first ring, and a spoke runs in to that through any gap of over 10°.
// So petals that are 20° apart aren't joined, even though their points are rounded to millimeters.
const fewest_spokes = 36
const first_radius = 2.5 * cell_size

// No two neighboring cells are farther apart than this.
pub const widest_step = 3.0

// A point that's this near a spoke counts as being on its anticlockwise side.
const rounding_slack = 1e-9

// Cells are numbered clockwise round each ring, and then outward.
data Ring { radius: F64, first: Int, count: Int }

fn Ring.cell(self, step: Int) -> Int { @first + step.floor_mod(@count) }

// `spokes` has the direction of each cell in the last ring.
pub type Wheel { symmetry: Symmetry, rings: List<Ring>, spokes: List<Point> }

// Its last ring is clear of the stroke.
pub fn Wheel.new(symmetry: Symmetry, stroke: [List<Point>]) -> Wheel {
  var reach = 0.0
  for line in stroke {
    for at in line { reach = max(reach, distance(at, sheet_middle)) }
  }

  count = fewest_spokes.ceil_div(symmetry.copies) * symmetry.copies
  var ring = Ring { radius: first_radius, first: 0, count }, rings: List<Ring> = [ring]
  while ring.radius < reach + cell_size {
    ring.radius += cell_size
    ring.first += ring.count
    if tau * ring.radius > widest_step * F64(ring.count) { ring.count *= 2 }
    rings.push(ring)
  }

  spokes = List.filled_by(ring.count, k => polar(1.0, tau * F64(k) / F64(ring.count) - pi / 2.0))
  Wheel { symmetry, rings, spokes }
}

pub fn Wheel.cell_count(self) -> Int { @rings[@rings.size - 1].first + @spokes.size }

pub fn Wheel.position(self, cell: Int) -> Point {
  ring = @rings[@rings.partition_point(it => it.first <= cell) - 1]
  @position_on(ring, cell - ring.first)
}

fn Wheel.position_on(self, ring: Ring, step: Int) -> Point {
  sheet_middle + @spokes[step.floor_mod(ring.count) * (@spokes.size / ring.count)] * ring.radius
}

fn Wheel.rings_within(self, radius: F64) -> Int {
  ((radius - first_radius) / cell_size).ceil().to_int_clamped(0, @rings.size)
}

// Of the steps round a ring that are copies of this one, the first.
fn Wheel.original(self, step: Int, count: Int) -> Int {
  if @symmetry == :mirror { min(step, count - step) } else { step % (count / @symmetry.copies) }
}

// Gives each cell the value of its original. The stroke's own copies are rounded, and a cell may be
// right on its line, so measuring each cell for itself wouldn't give the same.
pub fn Wheel.repeat_first_wedge<T: Copy>(self, edit values: [T]) {
  for ring in @rings {
    for step in 0..ring.count {
      values[ring.first + step] = values[ring.first + @original(step, ring.count)]
    }
  }
}

// How many times the stroke goes round each cell.
pub fn Wheel.winding_numbers(self, stroke: [List<Point>]) -> List<Int> {
  var windings = List.filled(@cell_count(), 0)
  for number, spoke in @spokes {
    if @original(number, @spokes.size) != number { break }
    crossed = @crossings_along(spoke, stroke)
    var winding = 0
    for i, ring in reverse @rings {
      stride = @spokes.size / ring.count
      if number % stride != 0 { break }
      winding += crossed[i + 1]
      windings[ring.cell(number / stride)] = winding
    }
  }

  @repeat_first_wedge(edit windings)
  windings
}

// How often the stroke crosses a spoke just inside each ring, and then beyond them all. Crossing it
// clockwise counts as minus one, as on the square grid.
fn Wheel.crossings_along(self, spoke: Point, stroke: [List<Point>]) -> List<Int> {
  var crossed = List.filled(@rings.size + 1, 0)
  for line in stroke {
    for i, from in line {
      to = line[next_index(i, line.size)]
      before = spoke.cross(from - sheet_middle) - rounding_slack
      after = spoke.cross(to - sheet_middle) - rounding_slack
      if (before > 0.0) == (after > 0.0) { continue }
      radius = spoke.dot(from.mix(to, before / (before - after)) - sheet_middle)
      crossed[@rings_within(radius)] += if before > 0.0 { 1 } else { -1 }
    }
  }

  crossed
}

// How far each cell is from the nearest of the outlines, or else `reach` if that's less.
pub fn Wheel.distances(self, outlines: [List<Point>], reach: F64) -> List<F64> {
  var gaps = List.filled(@cell_count(), reach)
  for outline in outlines {
    for i, from in outline {
      to = outline[next_index(i, outline.size)]
      pieces = (distance(from, to) / (2.0 * reach)).to_int_clamped(0, 1000) + 1
      radius = reach + distance(from, to) / F64(2 * pieces)
      for piece in 0..pieces {
        @visit_near(from.mix(to, (F64(piece) + 0.5) / F64(pieces)), radius, (cell, at) => {
          gaps[cell] = min(gaps[cell], distance(at, nearest_on_edge(from, to, at)))
        })
      }
    }
  }

  gaps
}

// Visits every cell that's within a circle, and a few more, with its position.
fn Wheel.visit_near(self, center: Point, radius: F64, visit: fn(Int, Point)) {
  offset = center - sheet_middle
  turn = offset.x.atan2(-offset.y) / tau
  spread = if radius < offset.length() { (radius / offset.length()).asin() / tau } else { 0.5 }
  (inner, outer) = (offset.length() - radius, offset.length() + radius)
  for ring in @rings[@rings_within(inner)..@rings_within(outer)] {
    first = ((turn - spread) * F64(ring.count)).ceil().to_int_clamped()
    last = ((turn + spread) * F64(ring.count)).floor().to_int_clamped()
    for step in first..=last { visit(ring.cell(step), @position_on(ring, step)) }
  }
}

// The cells are the corners of convex panes. The first ring is one pane, and those where the cells
// double have five corners. This visits the panes whose corners' values differ, going clockwise.
fn Wheel.visit_mixed_panes<T: Equal>(self, values: [T], visit: fn([Int])) {
  hub = List.filled_by(@rings[0].count, cell => cell)
  if hub.any(cell => values[cell] != values[0]) { visit(hub) }
  for i in 1..@rings.size {
    (inner, outer) = (@rings[i - 1], @rings[i])
    ratio = outer.count / inner.count
    for step in 0..inner.count {
      next = next_index(step, inner.count)
      left = inner.first + step
      right = inner.first + next
      top_left = outer.first + ratio * step
      top_right = outer.first + ratio * next
      is_even = values[left] == values[right]
        and values[left] == values[top_left]
        and values[left] == values[top_left + ratio - 1]
        and values[left] == values[top_right]
      if not is_even {
        visit(List.filled_by(ratio, k => top_left + k) + [top_right, right, left])
      }
    }
  }
}

// The wanted cells whose panes are wholly in a region, so that no pane has both their borders.
pub fn Wheel.inner_part(self, region: Region, is_wanted: fn(Int) -> Bool) -> Region {
  var cells = copy region.cells
  for cell in 0..cells.size {
    if cells[cell] and not is_wanted(cell) { cells[cell] = false }
  }

  @visit_mixed_panes(region.cells, corners => {
    for cell in corners { cells[cell] = false }
  })

  Region { cells }
}

// The cells that are within two of a pane whose corners have different numbers.
pub fn Wheel.near_changes_of(self, numbers: [Int]) -> Region {
  var cells = List.filled(@cell_count(), false)
  @add_mixed_panes(edit cells, numbers)
  for _ in 0..2 { @add_mixed_panes(edit cells, copy cells) }
  Region { cells }
}

fn Wheel.add_mixed_panes<T: Equal>(self, edit cells: [Bool], values: [T]) {
  @visit_mixed_panes(values, corners => {
    for cell in corners { cells[cell] = true }
  })
}

// Two neighboring cells that a region's border passes between.
pub data Gate { inside: Int, outside: Int }

// The loops round a region that keeps off the last ring, and round each of its holes. In each pane,
// a border cuts off each run of corners that are in the region. So cells are joined just when
// they're neighbors, and no two cuts meet.
pub fn Wheel.borders(self, region: Region) -> List<List<Gate>> {
  var onward = Map<Gate, Gate>()
  @visit_mixed_panes(region.cells, corners => {
    for last, cell in corners {
      after = corners[next_index(last, corners.size)]
      if not region.has(cell) or region.has(after) { continue }
      var first = last
      while region.has(corners[previous_index(first, corners.size)]) {
        first = previous_index(first, corners.size)
      }

      before = corners[previous_index(first, corners.size)]
      onward[Gate { inside: cell, outside: after }] = Gate {
        inside: corners[first],
        outside: before,
      }
    }
  })

  var loops = List<List<Gate>>()
  for start in onward.keys() {
    var gates = List<Gate>(), at = start
    while onward.swap_remove(at) is some(next) {
      gates.push(at)
      at = next
    }

    // Three gates only go round a single cell, which is far too small to hatch.
    if gates.size >= 4 { loops.push(gates) }
  }

  loops
}
