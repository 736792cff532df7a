// Splits a stroke into simple loops that touch neither each other nor any living serpent.
//
// A closed stroke winds round each cell of the sheet some number of times. The loops are the
// contour lines of that number: one round the cells that it circles at least once, another round
// those that it circles twice, and so on, in each direction. That comes to cutting the stroke at
// every crossing and rejoining the ends, but it needs no special care where the stroke retraces
// itself or passes through one point many times.
//
// A stroke is given as its closed lines. It has several if it's symmetric, and their numbers add
// up.
import ./geometry { Point, area, is_simple, perimeter }
import ./grid { Grid }
import ./region { Region }
import ./symmetry { Symmetry }

// Anything smaller is a slip of the hand, such as where the two ends of a stroke overlap.
const least_length = 120.0
const least_area = 600.0

// A stroke that goes round and round gives a loop for only this many of its turns.
const most_turns = 8

// The outlines come largest first. `bodies` are those of the serpents that are already there.
pub fn untangle(
  stroke: [List<Point>],
  bodies: [List<Point>],
  symmetry: Symmetry = :off,
) -> List<List<Point>> {
  claim every outline in result { is_simple(outline) }

  // Nothing hatches that's under 12 cm long or 6 cm².
  claim every outline in result { perimeter(outline) >= 120.0 and area(outline) >= 600.0 }

  grid = Grid(stroke, symmetry)
  taken = grid.taken_by(bodies)
  var outlines =
    (contours(grid, 1, taken) + contours(grid, -1, taken)).filter(outline => is_big_enough(outline))
  outlines.sort_by(outline => -area(outline).to_int_clamped())
  outlines
}

fn is_big_enough(outline: [Point]) -> Bool {
  perimeter(outline) >= least_length and area(outline) >= least_area
}

// The cells that a stroke goes round at least `turns` times in one direction. Each level lies
// strictly inside the one before, so that no two of their borders touch.
data Level { direction: Int, turns: Int, region: Region }

fn Level.outermost(grid: Grid, direction: Int) -> Level {
  windings = grid.windings
  Level { direction, turns: 0, region: grid.region_of(cell => windings[cell] * direction >= 0) }
}

// Goes on to the next level. Returns false if the stroke has none.
fn Level.step_in(edit self, grid: Grid) -> Bool {
  if not grid.windings.any(winding => winding * @direction > @turns) { return false }
  @turns += 1
  @region = @part_inside(@region, grid)
  true
}

// The cells with this level's turns that lie strictly inside a region.
fn Level.part_inside(self, outer: Region, grid: Grid) -> Region {
  windings = grid.windings
  grid.inner_part(outer, cell => windings[cell] * @direction >= @turns)
}

// The borders of each level, once the cells that serpents have taken are cut out of it.
fn contours(grid: Grid, direction: Int, taken: Region) -> List<List<Point>> {
  claim every outline in result { is_simple(outline) }

  var found = List<List<Point>>(), level = Level.outermost(grid, direction)
  var free = grid.region_of(cell => level.region.has(cell) and not taken.has(cell))
  while level.turns < most_turns and level.step_in(grid) {
    free = level.part_inside(free, grid)
    found.append(grid.outlines(free, level.region, follows_stroke => follows_stroke))
  }

  found
}

// Whether a loop that's big enough to hatch is left out, for being a turn or a retracing too many.
pub fn loses_turns(stroke: [List<Point>], symmetry: Symmetry) -> Bool {
  grid = Grid(stroke, symmetry)
  for direction in [1, -1] {
    var level = Level.outermost(grid, direction)
    while level.turns <= most_turns and level.step_in(grid) {
      lost = grid.outlines(
        level.region,
        level.region,
        follows_stroke => level.turns > most_turns or not follows_stroke,
      )
      if lost.any(outline => is_big_enough(outline)) { return true }
    }
  }

  false
}
