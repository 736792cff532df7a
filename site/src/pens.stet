// What keeps a body from passing through itself, another body or a pin.
//
// A body is a ring of beads, joined by edges. Before each tick, a fence is put up between any bead
// and edge that are close enough to meet, and the bead and both ends of the edge have to stay on
// their own sides of it. Each bead then has a pen in which it can go anywhere, whatever the others
// do.
import ./edge_index { Edge, EdgeIndex }
import ./geometry { Point, distance, nearest_on_edge, next_index }

// Bodies that are pressed together stop this far apart, middle to middle.
pub const body_gap = 9.0

// A body stops this far from the middle of a pin.
pub const pin_gap = 11.0

// No bead goes farther than this in a tick, so things that are farther apart need no fence.
const leash = 4.0

// Within this distance along a body, its parts are close because they're joined.
const neighborhood = 26.0

const touching_slack = 0.5
const rounding_slack = 1e-9

// A bead has to stay where `at.dot(facing) <= limit`.
data Fence { facing: Point, limit: F64 }

fn Fence.overshoot(self, at: Point) -> F64 { at.dot(@facing) - @limit }

pub type Pen { home: Point, fences: List<Fence> }

pub fn Pen.allows(self, at: Point) -> Bool {
  distance(@home, at) <= leash and @fences.all(fence => fence.overshoot(at) <= rounding_slack)
}

// How far a bead gets on its way from `from` to `goal`, sliding along any fence that it meets.
pub fn Pen.confine(self, from: Point, goal: Point) -> Point {
  strayed = distance(@home, goal)
  var to = if strayed > leash { @home.mix(goal, leash / strayed) } else { goal }
  for fence in @fences {
    if fence.overshoot(to) > 0.0 { to -= fence.facing * fence.overshoot(to) }
  }

  // Sliding along one fence may have taken it through another, and then it stops short.
  for fence in @fences {
    if fence.overshoot(to) > rounding_slack {
      room = max(-fence.overshoot(from), 0.0)
      to = from.mix(to, room / (room + fence.overshoot(to)))
    }
  }

  to
}

// The pens of one body's beads, and what that body is pressed against.
pub data Surroundings { pens: List<Pen>, touches_pin: Bool = false, touches_serpent: Bool = false }

pub fn survey(bodies: [List<Point>], pins: [Point]) -> List<Surroundings> {
  var all = bodies.map(body => Surroundings { pens: body.map(home => Pen { home, fences: [] }) })
  index = EdgeIndex(bodies)
  for pin in pins {
    index.visit_near(pin, edge => fence_off_pin(edit all[edge.body], edge, pin))
  }

  for bead in index.edges {
    index.visit_near(bead.from, edge => fence_off_bead(edit all, bead, edge))
  }

  all
}

fn fence_off_pin(edit surroundings: Surroundings, edge: Edge, pin: Point) {
  nearest = nearest_on_edge(edge.from, edge.to, pin)
  gap = distance(nearest, pin)
  if gap >= pin_gap + leash { return }
  facing = (pin - nearest).normalize() else return
  surroundings.fence_edge(edge, Fence {
    facing,
    limit: nearest.dot(facing) + max(gap - pin_gap, 0.0),
  })

  if gap < pin_gap + touching_slack { surroundings.touches_pin = true }
}

// A bead is given as the edge that starts from it.
fn fence_off_bead(edit all: [Surroundings], bead: Edge, edge: Edge) {
  is_neighbor = bead.body == edge.body and bead.distance_along_to(edge) < neighborhood
  if is_neighbor and not is_folded(bead, edge) { return }
  nearest = nearest_on_edge(edge.from, edge.to, bead.from)
  gap = distance(nearest, bead.from)
  if gap >= body_gap + 2.0 * leash { return }

  // There's no direction if the bead is one of the edge's own ends.
  if gap < rounding_slack { return }
  facing = (bead.from - nearest) / gap

  // The two sides of a sharp tip must be free to close in, or it could never draw back.
  room = if is_neighbor { gap / 3.0 } else { max(gap - body_gap, 0.0) / 2.0 }
  all[edge.body].fence_edge(edge, Fence { facing, limit: nearest.dot(facing) + room })
  all[bead.body].pens[bead.index].fences.push(Fence {
    facing: -facing,
    limit: room - bead.from.dot(facing),
  })

  if bead.body != edge.body and gap < body_gap + touching_slack {
    all[bead.body].touches_serpent = true
    all[edge.body].touches_serpent = true
  }
}

// Neighbors that run the same way can't cross.
fn is_folded(a: Edge, b: Edge) -> Bool { (a.to - a.from).dot(b.to - b.from) <= 0.0 }

fn Surroundings.fence_edge(edit self, edge: Edge, fence: Fence) {
  @pens[edge.index].fences.push(fence)
  @pens[next_index(edge.index, @pens.size)].fences.push(fence)
}
