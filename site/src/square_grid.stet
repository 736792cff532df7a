// The grid of small square cells that a plain stroke is traced on, and the loops that run round its
// regions.
import ./geometry { Point, distance, next_index, point, sheet_size }
import ./loops { Corner, Heading, Loop }
import ./region { Region }

pub const cells_across = 400
const cell_count = cells_across * cells_across
pub const cell_size = sheet_size / F64(cells_across)

// Cells are in reading order.
pub fn cell_at(x: Int, y: Int) -> Int { y * cells_across + x }

pub fn position(corner: Corner) -> Point { point(F64(corner.x), F64(corner.y)) * cell_size }

// How many times the stroke goes round the middle of each cell.
pub fn winding_numbers(stroke: [List<Point>]) -> List<Int> {
  var windings = List.filled(cell_count, 0)
  for line in stroke {
    for i, from in line {
      to = line[next_index(i, line.size)]
      for row in first_cell_after(min(from.y, to.y))..first_cell_after(max(from.y, to.y)) {
        crossing = from.mix(to, ((F64(row) + 0.5) * cell_size - from.y) / (to.y - from.y))
        windings[cell_at(first_cell_after(crossing.x), row)] += if from.y < to.y { 1 } else { -1 }
      }
    }
  }

  // Each row's crossings cancel out, so the sum can run on from one row to the next.
  for cell in 1..cell_count { windings[cell] += windings[cell - 1] }
  windings
}

fn first_cell_after(coordinate: F64) -> Int {
  (coordinate / cell_size - 0.5).ceil().to_int_clamped(0, cells_across - 1)
}

fn empty_region() -> Region { Region { cells: List.filled(cell_count, false) } }

// The cells that the outlines pass through, and those within two cells of them.
pub fn region_along(outlines: [List<Point>]) -> Region {
  var region = empty_region()
  for outline in outlines {
    for i, from in outline {
      to = outline[next_index(i, outline.size)]
      samples = (distance(from, to) / cell_size).to_int_clamped(0, 2 * cells_across) + 1
      for sample in 0..samples {
        add_around(edit region, from.mix(to, F64(sample) / F64(samples)))
      }
    }
  }

  region
}

fn add_around(edit region: Region, at: Point) {
  column = (at.x / cell_size).to_int_clamped(2, cells_across - 3)
  row = (at.y / cell_size).to_int_clamped(2, cells_across - 3)
  for y in row - 2..=row + 2 {
    for x in column - 2..=column + 2 { region.cells[cell_at(x, y)] = true }
  }
}

// Whether a region has all four cells that meet at this corner.
pub fn is_all_round(region: Region, corner: Corner) -> Bool {
  cell = cell_at(corner.x, corner.y)
  above = cell - cells_across
  region.cells[above - 1] and region.cells[above] and region.cells[cell - 1] and region.cells[cell]
}

// The wanted cells that are surrounded by a region. The result's border keeps a cell away from
// that region's, and from the edge of the sheet.
pub fn inner_part(region: Region, is_wanted: fn(Int) -> Bool) -> Region {
  var inner = empty_region()
  for y in 1..cells_across - 1 {
    for x in 1..cells_across - 1 {
      cell = cell_at(x, y)
      if is_wanted(cell) and surrounds(region, cell) { inner.cells[cell] = true }
    }
  }

  while open_pinches(edit inner) {}
  inner
}

fn surrounds(region: Region, cell: Int) -> Bool {
  has_row_at(region, cell - cells_across)
    and has_row_at(region, cell)
    and has_row_at(region, cell + cells_across)
}

fn has_row_at(region: Region, middle: Int) -> Bool {
  region.cells[middle - 1] and region.cells[middle] and region.cells[middle + 1]
}

// Where two cells touch only at a corner, the border would meet itself, so one of them goes. That
// can make a new pinch, so this returns whether it found any.
fn open_pinches(edit region: Region) -> Bool {
  var found = false
  for cell in 0..cell_count - cells_across - 1 {
    if not region.cells[cell] { continue }
    below = cell + cells_across
    if region.cells[below] { continue }
    is_pinched_left = region.cells[below - 1] and not region.cells[cell - 1]
    is_pinched_right = region.cells[below + 1] and not region.cells[cell + 1]
    if is_pinched_left or is_pinched_right {
      region.cells[cell] = false
      found = true
    }
  }

  found
}

// The loops round an inner part, and round each of its holes.
pub fn borders(region: Region) -> List<Loop> {
  var exits = Map<Corner, Heading>()
  for y in 1..cells_across - 1 {
    for x in 1..cells_across - 1 {
      cell = cell_at(x, y)
      if not region.cells[cell] { continue }
      if not region.cells[cell - cells_across] { exits[Corner { x, y }] = :east }
      if not region.cells[cell + 1] { exits[Corner { x: x + 1, y }] = :south }
      if not region.cells[cell + cells_across] { exits[Corner { x: x + 1, y: y + 1 }] = :west }
      if not region.cells[cell - 1] { exits[Corner { x, y: y + 1 }] = :north }
    }
  }

  loops.trace(exits) catch _ {
    panic("a region with no pinches has one way out of each corner")
  }
}
