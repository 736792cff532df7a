// Splits a stroke into simple loops that touch neither each other nor any living serpent.
//
// A closed stroke winds round each cell of the sheet some number of times. The loops are the
// contour lines of that number: one round the cells that it circles at least once, another round
// those that it circles twice, and so on, in each direction. That comes to cutting the stroke at
// every crossing and rejoining the ends, but it needs no special care where the stroke retraces
// itself or passes through one point many times.
//
// A stroke is given as its closed lines. It has several if it's symmetric, and their numbers add
// up.
import ./geometry { Point, area, is_simple, perimeter }
import ./grid { Grid }
import ./region { Region }
import ./symmetry { Symmetry }

// Anything smaller is a slip of the hand, such as where the two ends of a stroke overlap.
const least_length = 120.0
const least_area = 600.0

// A stroke that goes round and round gives a loop for only this many of its turns.
const most_turns = 8

// The outlines come largest first. `bodies` are those of the serpents that are already there.
pub fn untangle(
  stroke: [List<Point>],
  bodies: [List<Point>],
  symmetry: Symmetry = :off,
) -> List<List<Point>> {
  claim every outline in result { is_simple(outline) }

  // Nothing hatches that's under 12 cm long or 6 cm².
  claim every outline in result { perimeter(outline) >= 120.0 and area(outline) >= 600.0 }

  grid = Grid(stroke, symmetry)
  taken = grid.taken_by(bodies)
  var outlines =
    (contours(grid, 1, taken) + contours(grid, -1, taken)).filter(outline => is_big_enough(outline))
  outlines.sort_by(outline => -area(outline).to_int_clamped())
  outlines
}

fn is_big_enough(outline: [Point]) -> Bool {
  perimeter(outline) >= least_length and area(outline) >= least_area
}

// Whether a loop that's big enough to hatch is left out, for being a turn or a retracing too many.
pub fn loses_turns(stroke: [List<Point>], symmetry: Symmetry) -> Bool {
  grid = Grid(stroke, symmetry)
  windings = grid.windings
  for direction in [1, -1] {
    var level = grid.region_of(cell => windings[cell] * direction >= 0)
    for turns in 1..=most_turns + 1 {
      if not windings.any(winding => winding * direction >= turns) { break }
      level = grid.inner_part(level, cell => windings[cell] * direction >= turns)
      lost = grid.outlines(level, level, follows_stroke => turns > most_turns or not follows_stroke)
      if lost.any(outline => is_big_enough(outline)) { return true }
    }
  }

  false
}

// Each level lies strictly inside the one before, so that no two of their borders touch.
fn contours(grid: Grid, direction: Int, taken: Region) -> List<List<Point>> {
  claim every outline in result { is_simple(outline) }

  windings = grid.windings
  var found = List<List<Point>>()
  var uncut = grid.region_of(cell => windings[cell] * direction >= 0)
  var level = grid.region_of(cell => uncut.has(cell) and not taken.has(cell))
  for turns in 1..=most_turns {
    if not windings.any(winding => winding * direction >= turns) { break }
    uncut = grid.inner_part(uncut, cell => windings[cell] * direction >= turns)
    level = grid.inner_part(level, cell => windings[cell] * direction >= turns)
    found.append(grid.outlines(level, uncut, follows_stroke => follows_stroke))
  }

  found
}
