// Curve shortening: every part of a body moves toward the inside of its bend, at a speed that
// equals its curvature.
import ./geometry { Point, distance, midpoint, neighbors, normal }
import ./pens { Pen }

// Time is in the flow's own unit, in which a free loop loses 2π square millimeters.
pub const step_time = 10.0

// Beads are added and removed to keep the edges between about half of this and all of it.
const longest_edge = 11.0
const fewest_beads = 8

// A bead that went all the way to the middle of its neighbors would flip back and forth.
const greatest_pull = 0.8

// `travels` has how far each bead has moved along its normal since they were last taken.
pub type Body { pub readonly beads: List<Point>, travels: List<F64> }

pub fn Body.new(outline: [Point]) -> Body {
  Body { beads: outline, travels: List.filled(outline.size, 0.0) }
}

pub fn Body.take_travels(edit self) -> List<F64> {
  replace(edit @travels, List.filled(@beads.size, 0.0))
}

// Takes some steps inside the beads' pens, and returns the area that the body swept over.
pub fn Body.shorten(edit self, pens: [Pen], steps: Int) -> F64 {
  start = copy @beads
  for _ in 0..steps { @beads = stepped(@beads, pens) }

  var swept = 0.0
  for i, at in @beads {
    (before, after) = neighbors(@beads, i)
    travel = (at - start[i]).dot(normal(before, after))
    @travels[i] += travel
    swept += travel.abs() * distance(before, after) / 2.0
  }

  @respace(pens)
  swept
}

// The circle through three beads has a curvature of twice the middle one's height, divided by the
// lengths of its two edges. Heading for the midpoint also keeps the beads evenly spaced.
fn stepped(beads: [Point], pens: [Pen]) -> List<Point> {
  List.filled_by(beads.size, i => {
    at = beads[i]
    (before, after) = neighbors(beads, i)
    edges = ((at - before).length_squared() * (after - at).length_squared()).sqrt()
    pull = min(2.0 * step_time / edges, greatest_pull)
    pens[i].confine(at, at.mix(midpoint(before, after), pull))
  })
}

// Removing a bead is like moving it between its neighbors, so its pen has to allow that. The first
// bead always stays, since it carries the head.
fn Body.respace(edit self, pens: [Pen]) {
  var kept = Body { beads: [], travels: [] }
  var may_remove = false, spare = @beads.size - fewest_beads
  for i, at in @beads {
    (before, after) = neighbors(@beads, i)
    is_crowded = distance(before, at) + distance(at, after) < 0.95 * longest_edge
    if may_remove and spare > 0 and is_crowded and pens[i].allows(midpoint(before, after)) {
      may_remove = false
      spare -= 1
      continue
    }

    kept.add(at, @travels[i])
    may_remove = true
    if distance(at, after) > longest_edge { kept.add(midpoint(at, after), @travels[i]) }
  }

  self = kept
}

fn Body.add(edit self, at: Point, travel: F64) {
  @beads.push(at)
  @travels.push(travel)
}
