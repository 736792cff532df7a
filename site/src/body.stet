// Curve shortening: every part of a body moves toward the inside of its bend, at a speed that
// equals its curvature.
import ./geometry { Point, distance, midpoint, nearest_on_edge, neighbors, normal, perimeter }
import ./pens { Pen }

// Time is in the flow's own unit, in which a free loop loses 2π square millimeters.
pub const step_time = 10.0

// Beads are added and removed to keep the edges between about half of this and all of it.
const longest_edge = 11.0
const fewest_beads = 8

// A bead that went all the way to the middle of its neighbors would flip back and forth.
const greatest_pull = 0.8

// A settling body has come loose if it shortens by this much in a tick, or nothing is near it.
const loosening = 1.0

// `travels` has how far each bead has moved along its normal since they were last taken.
pub type Body { pub readonly beads: List<Point>, travels: List<F64>, is_settling: Bool = false }

pub fn Body.new(outline: [Point]) -> Body {
  Body { beads: outline, travels: List.filled(outline.size, 0.0) }
}

pub fn Body.take_travels(edit self) -> List<F64> {
  replace(edit @travels, List.filled(@beads.size, 0.0))
}

// Takes some steps inside the beads' pens, and returns the area that the body swept over.
//
// Beads that slide along fences can spread out round a pin, and lengthen a body that's nearly taut.
// Once that would happen, it settles the rest of the way with more care.
pub fn Body.shorten(edit self, pens: [Pen], steps: Int) -> F64 {
  claim perimeter(@beads) <= perimeter(old @beads) or identical(@beads, old @beads)

  if not @is_settling {
    if @move_unless_longer(flowed(@beads, pens, steps), pens) is some(swept) { return swept }
  }

  length = perimeter(@beads)
  swept = @move_unless_longer(settled(@beads, pens, steps), pens) else 0.0
  @is_settling = length - perimeter(@beads) < loosening and not pens.all(pen => pen.is_open())
  swept
}

// Returns the area that it swept over, or none if it stayed where it was.
fn Body.move_unless_longer(edit self, take beads: List<Point>, pens: [Pen]) -> F64? {
  var moved = Body { beads, travels: @travels }, swept = 0.0
  for i, at in moved.beads {
    (before, after) = neighbors(moved.beads, i)
    travel = (at - @beads[i]).dot(normal(before, after))
    moved.travels[i] += travel
    swept += travel.abs() * distance(before, after) / 2.0
  }

  moved.respace(pens)
  if not (perimeter(moved.beads) <= perimeter(@beads)) { return none }
  self = moved
  swept
}

// All the beads take each step together.
fn flowed(start: [Point], pens: [Pen], steps: Int) -> List<Point> {
  var beads: List<Point> = start
  for _ in 0..steps {
    beads = List.filled_by(beads.size, i => stepped(beads, i, pens[i]))
  }

  beads
}

// The beads take turns, and none takes a step that a fence would turn into a detour. Stopping them
// all would leave the spans between pins slack.
fn settled(start: [Point], pens: [Pen], steps: Int) -> List<Point> {
  var beads: List<Point> = start
  for _ in 0..steps {
    for i in 0..beads.size { beads[i] = stepped_with_care(beads, i, pens[i]) }
  }

  beads
}

fn stepped_with_care(beads: [Point], index: Int, pen: Pen) -> Point {
  at = beads[index]
  to = stepped(beads, index, pen)
  if pen.is_open() { return to }
  way = way_through(beads, index, at)
  if to != at and way_through(beads, index, to) <= way { return to }

  // The usual step is mostly along the body, and a body that's close outside can bar that way for
  // every bead. Straight in is still open. At a tip, that would only heap the beads together.
  if pen.is_at_tip() { return at }
  (before, after) = neighbors(beads, index)
  inward = pen.confine(at, nearest_on_edge(before, after, at))
  if way_through(beads, index, inward) < way { inward } else { at }
}

// How long a bead's two edges are if it's at this point.
fn way_through(beads: [Point], index: Int, at: Point) -> F64 {
  (before, after) = neighbors(beads, index)
  distance(before, at) + distance(at, after)
}

// The circle through three beads has a curvature of twice the middle one's height, divided by the
// lengths of its two edges. Heading for the midpoint also keeps the beads evenly spaced.
fn stepped(beads: [Point], index: Int, pen: Pen) -> Point {
  at = beads[index]
  (before, after) = neighbors(beads, index)
  edges = ((at - before).length_squared() * (after - at).length_squared()).sqrt()
  pull = min(2.0 * step_time / edges, greatest_pull)
  pen.confine(at, at.mix(midpoint(before, after), pull))
}

// Removing a bead is like moving it between its neighbors, so its pen has to allow that. The first
// bead always stays, since it carries the head.
fn Body.respace(edit self, pens: [Pen]) {
  var kept = Body { beads: [], travels: [] }
  var may_remove = false, spare = @beads.size - fewest_beads
  for i, at in @beads {
    (before, after) = neighbors(@beads, i)
    is_crowded = way_through(@beads, i, at) < 0.95 * longest_edge
    if may_remove and spare > 0 and is_crowded and pens[i].allows(midpoint(before, after)) {
      may_remove = false
      spare -= 1
      continue
    }

    kept.add(at, @travels[i])
    may_remove = true
    if distance(at, after) > longest_edge { kept.add(midpoint(at, after), @travels[i]) }
  }

  self = kept
}

fn Body.add(edit self, at: Point, travel: F64) {
  @beads.push(at)
  @travels.push(travel)
}
