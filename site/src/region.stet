// Parts of the sheet, as sets of small square cells, and the loops that run round them.
import ./geometry { Point, distance, next_index, point, sheet_size }
import ./loops { Corner, Heading, Loop }

pub const cells_across = 400
pub const cell_count = cells_across * cells_across
pub const cell_size = sheet_size / F64(cells_across)

// Cells are in reading order.
pub fn cell_at(x: Int, y: Int) -> Int { y * cells_across + x }

pub fn position(corner: Corner) -> Point { point(F64(corner.x), F64(corner.y)) * cell_size }

// How many times the stroke goes round the middle of each cell.
pub fn winding_numbers(stroke: [List<Point>]) -> List<Int> {
  var windings = List.filled(cell_count, 0)
  for line in stroke {
    for i, from in line {
      to = line[next_index(i, line.size)]
      for row in first_cell_after(min(from.y, to.y))..first_cell_after(max(from.y, to.y)) {
        crossing = from.mix(to, ((F64(row) + 0.5) * cell_size - from.y) / (to.y - from.y))
        windings[cell_at(first_cell_after(crossing.x), row)] += if from.y < to.y { 1 } else { -1 }
      }
    }
  }

  // Each row's crossings cancel out, so the sum can run on from one row to the next.
  for cell in 1..cell_count { windings[cell] += windings[cell - 1] }
  windings
}

fn first_cell_after(coordinate: F64) -> Int {
  (coordinate / cell_size - 0.5).ceil().to_int_clamped(0, cells_across - 1)
}

// A region may be of a wheel's cells too, and then `has` is the only method here that applies to
// it.
pub data Region { cells: List<Bool> }

pub fn Region.of(has_cell: fn(Int) -> Bool) -> Region {
  Region { cells: List.filled_by(cell_count, has_cell) }
}

// The cells that the outlines pass through, and those within two cells of them.
pub fn Region.along(outlines: [List<Point>]) -> Region {
  var region = Region.of(_ => false)
  for outline in outlines {
    for i, from in outline {
      to = outline[next_index(i, outline.size)]
      samples = (distance(from, to) / cell_size).to_int_clamped(0, 2 * cells_across) + 1
      for sample in 0..samples { region.add_around(from.mix(to, F64(sample) / F64(samples))) }
    }
  }

  region
}

fn Region.add_around(edit self, at: Point) {
  column = (at.x / cell_size).to_int_clamped(2, cells_across - 3)
  row = (at.y / cell_size).to_int_clamped(2, cells_across - 3)
  for y in row - 2..=row + 2 {
    for x in column - 2..=column + 2 { @cells[cell_at(x, y)] = true }
  }
}

pub fn Region.has(self, cell: Int) -> Bool { @cells[cell] }

// Whether it has all four cells that meet at this corner.
pub fn Region.is_all_round(self, corner: Corner) -> Bool {
  cell = cell_at(corner.x, corner.y)
  above = cell - cells_across
  @cells[above - 1] and @cells[above] and @cells[cell - 1] and @cells[cell]
}

// The wanted cells that are surrounded by this region. The result's border keeps a cell away from
// this one's, and from the edge of the sheet.
pub fn Region.inner_part(self, is_wanted: fn(Int) -> Bool) -> Region {
  var inner = Region.of(_ => false)
  for y in 1..cells_across - 1 {
    for x in 1..cells_across - 1 {
      cell = cell_at(x, y)
      if is_wanted(cell) and @surrounds(cell) { inner.cells[cell] = true }
    }
  }

  while inner.open_pinches() {}
  inner
}

fn Region.surrounds(self, cell: Int) -> Bool {
  @has_row_at(cell - cells_across) and @has_row_at(cell) and @has_row_at(cell + cells_across)
}

fn Region.has_row_at(self, middle: Int) -> Bool {
  @cells[middle - 1] and @cells[middle] and @cells[middle + 1]
}

// Where two cells touch only at a corner, the border would meet itself, so one of them goes. That
// can make a new pinch, so this returns whether it found any.
fn Region.open_pinches(edit self) -> Bool {
  var found = false
  for cell in 0..cell_count - cells_across - 1 {
    if not @cells[cell] { continue }
    below = cell + cells_across
    if @cells[below] { continue }
    is_pinched_left = @cells[below - 1] and not @cells[cell - 1]
    is_pinched_right = @cells[below + 1] and not @cells[cell + 1]
    if is_pinched_left or is_pinched_right {
      @cells[cell] = false
      found = true
    }
  }

  found
}

// The loops round an inner part, and round each of its holes.
pub fn Region.borders(self) -> List<Loop> {
  var exits = Map<Corner, Heading>()
  for y in 1..cells_across - 1 {
    for x in 1..cells_across - 1 {
      cell = cell_at(x, y)
      if not @cells[cell] { continue }
      if not @cells[cell - cells_across] { exits[Corner { x, y }] = :east }
      if not @cells[cell + 1] { exits[Corner { x: x + 1, y }] = :south }
      if not @cells[cell + cells_across] { exits[Corner { x: x + 1, y: y + 1 }] = :west }
      if not @cells[cell - 1] { exits[Corner { x, y: y + 1 }] = :north }
    }
  }

  loops.trace(exits) catch _ {
    panic("a region with no pinches has one way out of each corner")
  }
}
