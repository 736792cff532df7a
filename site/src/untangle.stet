// Splits a stroke into simple loops that touch neither each other nor any living serpent.
//
// A closed stroke winds round each cell of the sheet some number of times. The loops are the
// contour lines of that number: one round the cells that it circles at least once, another round
// those that it circles twice, and so on, in each direction. That comes to cutting the stroke at
// every crossing and rejoining the ends, but it needs no special care where the stroke retraces
// itself or passes through one point many times.
//
// A stroke is given as its closed lines. It has several if it's symmetric, and their numbers add
// up.
import ./geometry { Point, area, is_simple, next_index, perimeter }
import ./loops { Loop }
import ./region { Region, cell_at, cell_count, cell_size, cells_across }
import ./smoothing { smoothed }

// Anything smaller is a slip of the hand, such as where the two ends of a stroke overlap.
const least_length = 120.0
const least_area = 600.0

// A stroke that goes round and round gives a loop for only this many of its turns.
const most_turns = 8

// The outlines come largest first. `bodies` are those of the serpents that are already there.
pub fn untangle(stroke: [List<Point>], bodies: [List<Point>]) -> List<List<Point>> {
  claim every outline in result { is_simple(outline) }

  // Nothing hatches that's under 12 cm long or 6 cm².
  claim every outline in result { perimeter(outline) >= 120.0 and area(outline) >= 600.0 }

  windings = winding_numbers(stroke)
  taken = Region.along(bodies)
  inked = Region.along(stroke)
  var outlines = (contours(windings, 1, taken, inked) + contours(windings, -1, taken, inked)).map(
    smoothed
  ).filter(outline => is_big_enough(outline))
  outlines.sort_by(outline => -area(outline).to_int_clamped())
  outlines
}

fn is_big_enough(outline: [Point]) -> Bool {
  perimeter(outline) >= least_length and area(outline) >= least_area
}

// Whether a loop that's big enough to hatch is left out, for being a turn or a retracing too many.
pub fn loses_turns(stroke: [List<Point>]) -> Bool {
  windings = winding_numbers(stroke)
  inked = Region.along(stroke)
  for direction in [1, -1] {
    var level = Region.of(cell => windings[cell] * direction >= 0)
    for turns in 1..=most_turns + 1 {
      if not windings.any(winding => winding * direction >= turns) { break }
      level = level.inner_part(cell => windings[cell] * direction >= turns)
      lost =
        level.borders().filter(ring => turns > most_turns or not follows_stroke(ring, level, inked))
      if lost.any(ring => is_big_enough(smoothed(ring))) { return true }
    }
  }

  false
}

// How many times the stroke goes round the middle of each cell.
fn winding_numbers(stroke: [List<Point>]) -> List<Int> {
  var windings = List.filled(cell_count, 0)
  for line in stroke {
    for i, from in line {
      to = line[next_index(i, line.size)]
      for row in first_cell_after(min(from.y, to.y))..first_cell_after(max(from.y, to.y)) {
        crossing = from.mix(to, ((F64(row) + 0.5) * cell_size - from.y) / (to.y - from.y))
        windings[cell_at(first_cell_after(crossing.x), row)] += if from.y < to.y { 1 } else { -1 }
      }
    }
  }

  // Each row's crossings cancel out, so the sum can run on from one row to the next.
  for cell in 1..cell_count { windings[cell] += windings[cell - 1] }
  windings
}

fn first_cell_after(coordinate: F64) -> Int {
  (coordinate / cell_size - 0.5).ceil().to_int_clamped(0, cells_across - 1)
}

// Each level lies strictly inside the one before, so that no two of their borders touch.
fn contours(windings: [Int], direction: Int, taken: Region, inked: Region) -> List<Loop> {
  var found = List<Loop>()
  var uncut = Region.of(cell => windings[cell] * direction >= 0)
  var level = Region.of(cell => uncut.has(cell) and not taken.has(cell))
  for turns in 1..=most_turns {
    if not windings.any(winding => winding * direction >= turns) { break }
    uncut = uncut.inner_part(cell => windings[cell] * direction >= turns)
    level = level.inner_part(cell => windings[cell] * direction >= turns)
    found.append(level.borders().filter(ring => follows_stroke(ring, uncut, inked)))
  }

  found
}

// `uncut` is what the ring's level would be with no serpents, so the ring's corners that are inside
// that were made by a serpent. If that's all of them, nobody drew it. The rest have to be by the
// ink, which they aren't once a line that's retraced has pushed a few levels inward.
fn follows_stroke(ring: Loop, uncut: Region, inked: Region) -> Bool {
  drawn = ring.corners.filter(corner => not uncut.is_all_round(corner))
  by_ink = drawn.count(corner => inked.has(cell_at(corner.x, corner.y)))
  by_ink > 0 and 8 * by_ink >= drawn.size
}
