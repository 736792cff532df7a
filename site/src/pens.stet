// What keeps a body from passing through itself, another body or a pin.
//
// A body is a ring of beads, joined by edges. Before each tick, a fence is put up between any bead
// and edge that are close enough to meet, and the bead and both ends of the edge have to stay on
// their own sides of it. Each bead then has a pen in which it can go anywhere, whatever the others
// do.
import ./edge_index { Edge, EdgeIndex }
import ./geometry {
  Point, bend_radius, distance, is_inside, nearest_on_edge, neighbors, next_index, perimeter,
  previous_index, signed_area,
}

// Bodies that are pressed together stop this far apart, middle to middle.
pub const body_gap = 9.0
const least_gap = 1.0

// Two beads that came to the same point would have no direction in which to be fenced apart.
const least_neighbor_gap = 0.01

// A body stops this far from the middle of a pin, unless it has to squeeze past.
pub const pin_gap = 11.0
const least_pin_gap = 0.01

// No bead goes farther than this in a tick, so things that are farther apart need no fence.
const leash = 4.0

// Closely nested bodies run side by side for most of the way round, as when a line was drawn over.
// Their gentle bends are slow anyway, and on a short leash they need far fewer fences.
const short_leash = 1.0
const gentle_radius = 30.0
const nesting_samples = 8

// Within this distance along a body, its parts are close because they're joined.
const neighborhood = 26.0

// Beads this close together are a heap. A body has at least 8, so skipping 3 never goes all round.
const heap_size = 1.5
const most_skipped = 3

// A bead that meets this many fences in one step is in a corner.
const most_slides = 4

const touching_slack = 0.5
const rounding_slack = 1e-9

// A bead has to stay where `at.dot(facing) <= limit`.
data Fence { facing: Point, limit: F64 }

fn Fence.overshoot(self, at: Point) -> F64 { at.dot(@facing) - @limit }

pub type Pen { home: Point, leash: F64 = leash, clearance: F64 = body_gap, fences: List<Fence> }

pub fn Pen.is_open(self) -> Bool { @fences.is_empty() }

pub fn Pen.allows(self, at: Point) -> Bool {
  distance(@home, at) <= @leash and @fences.all(fence => fence.overshoot(at) <= rounding_slack)
}

// How far a bead gets on its way from `from` to `goal`, sliding along any fence that it meets.
pub fn Pen.confine(self, from: Point, goal: Point) -> Point {
  to = if @is_open() { goal } else { @slide(from, goal) }
  strayed = distance(@home, to)
  if strayed > @leash { @home.mix(to, @leash / strayed) } else { to }
}

fn Pen.slide(self, from: Point, goal: Point) -> Point {
  var at = from, to = goal
  for _ in 0..most_slides {
    (fraction, fence) = @first_in_the_way(at, to) else return to
    at = at.mix(to, fraction)
    to -= fence.facing * fence.overshoot(to)
  }

  at
}

// The first fence between two points, and what fraction of the way along it is.
fn Pen.first_in_the_way(self, from: Point, to: Point) -> (F64, Fence)? {
  var first: (F64, Fence)? = none
  for fence in @fences {
    if fence.overshoot(to) <= rounding_slack { continue }
    room = max(-fence.overshoot(from), 0.0)
    fraction = room / (room + fence.overshoot(to))
    if first is some((nearer, _)) and nearer <= fraction { continue }
    first = (fraction, fence)
  }

  first
}

// The pens of one body's beads, and what that body is pressed against. It's in a queue if it's
// closely nested and no body touches a pin, so that it only has to wait for another to draw away.
pub data Surroundings {
  pens: List<Pen>,
  touches_pin: Bool = false,
  touches_serpent: Bool = false,
  is_in_queue: Bool,
}

// `wedged` has the indexes of any bodies that are stuck, though nothing can hold them.
pub fn survey(bodies: [List<Point>], pins: [Point], wedged: [Int] = []) -> List<Surroundings> {
  index = EdgeIndex(bodies)
  is_any_snagged = pins.any(pin => is_touched(pin, index))
  var all = List<Surroundings>()
  for number, body in bodies {
    is_in_queue = not is_any_snagged and is_closely_nested(bodies, number, index)
    pens = List.filled_by(body.size, i => open_pen(body, i, is_in_queue, wedged.has(number)))
    all.push(Surroundings { pens, is_in_queue })
  }

  for pin in pins {
    index.visit_near(pin, edge => {
      fence_off_pin(edit all[edge.body], bodies[edge.body], edge, pin, wedged.has(edge.body))
    })
  }

  for bead in index.edges {
    index.visit_near(bead.from, edge => fence_off_bead(edit all, bead, edge))
  }

  all
}

fn is_touched(pin: Point, index: EdgeIndex) -> Bool {
  var gap = F64.infinity()
  index.visit_near(pin, edge => {
    gap = min(gap, distance(pin, nearest_on_edge(edge.from, edge.to, pin)))
  })

  gap < pin_gap + touching_slack
}

fn is_closely_nested(bodies: [List<Point>], number: Int, index: EdgeIndex) -> Bool {
  body = bodies[number]
  if body.is_empty() or bodies.size == 1 { return false }
  length = perimeter(body)
  var partners = List<Int>()
  for sample in 0..nesting_samples {
    at = body[sample * body.size / nesting_samples]
    if partner_near(at, number, length, index) is some(other) { partners.push(other) }
  }

  nested = partners.count(it => is_inside(body[0], bodies[it]) or is_inside(bodies[it][0], body))
  2 * nested > nesting_samples
}

// Another body of much the same length, that's near enough to this bead for a fence.
fn partner_near(at: Point, number: Int, length: F64, index: EdgeIndex) -> Int? {
  var partner: Int? = none
  index.visit_near(at, edge => {
    if edge.body == number { return }
    gap = distance(at, nearest_on_edge(edge.from, edge.to, at))
    is_alike = min(length, edge.body_length) > 0.75 * max(length, edge.body_length)
    if is_alike and gap < body_gap + 2.0 * leash { partner = edge.body }
  })

  partner
}

// A sharp tip may squeeze closer than the usual gap to other bodies, and to pins that it isn't
// hooked round, or they could wedge it in. If they do all the same, the rest of it may squeeze too.
fn open_pen(body: [Point], index: Int, is_in_queue: Bool, is_wedged: Bool) -> Pen {
  home = body[index]
  var radius = F64.infinity()
  for (before, after) in [neighbors(body, index), neighbors_past_heap(body, index)] {
    radius = bend_radius(before, home, after).min_ignoring_nan(radius)
  }

  if is_in_queue and radius >= gentle_radius { return Pen { home, leash: short_leash, fences: [] } }
  clearance = if is_wedged { least_gap } else { radius.clamp(least_gap, body_gap) }
  Pen { home, clearance, fences: [] }
}

// Beads heap up at a tip that's squeezed. Those at the edge of the heap are nearly in line with
// their neighbors, so the bend that they're part of only shows from farther off.
fn neighbors_past_heap(body: [Point], index: Int) -> (Point, Point) {
  var before = previous_index(index, body.size), after = next_index(index, body.size)
  for _ in 0..most_skipped {
    if distance(body[before], body[index]) < heap_size {
      before = previous_index(before, body.size)
    }

    if distance(body[after], body[index]) < heap_size { after = next_index(after, body.size) }
  }

  (body[before], body[after])
}

fn fence_off_pin(
  edit surroundings: Surroundings,
  body: [Point],
  edge: Edge,
  pin: Point,
  is_wedged: Bool,
) {
  nearest = nearest_on_edge(edge.from, edge.to, pin)
  gap = distance(nearest, pin)
  if gap >= pin_gap + leash { return }

  // A pin that's exactly on the body has no side yet. It will have after this tick.
  facing = (pin - nearest).normalize() else return
  may_brush_past = is_wedged and not is_inside(pin, body)
  for end in edge.ends(body.size) {
    edit pen = surroundings.pens[end]
    may_squeeze = pen.is_at_tip() and not bends_round(body, end, pin)
    kept = if may_brush_past {
      least_pin_gap
    } else if may_squeeze {
      pen.clearance
    } else {
      pin_gap
    }

    room = max(gap - kept, 0.0)
    pen.fences.push(Fence { facing, limit: nearest.dot(facing) + room })
  }

  if gap < pin_gap + touching_slack { surroundings.touches_pin = true }
}

// Whether the pin is on the side of the body that this bead bends toward.
fn bends_round(body: [Point], index: Int, pin: Point) -> Bool {
  (before, after) = neighbors_past_heap(body, index)
  bends_inward = (body[index] - before).cross(after - body[index]) * signed_area(body) > 0.0
  bends_inward == is_inside(pin, body)
}

// A bead is given as the edge that starts from it.
fn fence_off_bead(edit all: [Surroundings], bead: Edge, edge: Edge) {
  is_neighbor = bead.body == edge.body and bead.distance_along_to(edge) < neighborhood
  if is_neighbor and is_gentle_run(all[bead.body].pens, bead, edge) { return }
  if is_passing_by(all, bead, edge) { return }
  nearest = nearest_on_edge(edge.from, edge.to, bead.from)
  gap = distance(nearest, bead.from)

  // The gap is nothing if the bead is one of the edge's own ends.
  if gap < rounding_slack or gap >= body_gap + 2.0 * leash { return }
  all[bead.body].pens[bead.index].share_gap(bead.from, nearest, is_neighbor)
  for end in edge.ends(all[edge.body].pens.size) {
    all[edge.body].pens[end].share_gap(nearest, bead.from, is_neighbor)
  }

  if bead.body != edge.body and gap < body_gap + touching_slack {
    all[bead.body].touches_serpent = true
    all[edge.body].touches_serpent = true
  }
}

// Whether the bead is beyond an end of the edge, and too far for them to meet on their short
// leashes. It's for the edge that's straight across to keep the gap.
fn is_passing_by(all: [Surroundings], bead: Edge, edge: Edge) -> Bool {
  if all[bead.body].pens[bead.index].leash != short_leash { return false }
  (from_start, from_end, along) = (bead.from - edge.from, bead.from - edge.to, edge.to - edge.from)
  pens = all[edge.body].pens
  [start, end] = edge.ends(pens.size)
  from_start.dot(along) * from_end.dot(along) > 0.0
    and from_start.length_squared() > (2.0 * short_leash).powi(2)
    and from_end.length_squared() > (2.0 * short_leash).powi(2)
    and pens[start].leash == short_leash
    and pens[end].leash == short_leash
}

// Most of a body is like this, and fencing it off from itself would only cost time.
fn is_gentle_run(pens: [Pen], bead: Edge, edge: Edge) -> Bool {
  [start, end] = edge.ends(pens.size)
  (bead.to - bead.from).dot(edge.to - edge.from) > 0.0
    and not (pens[bead.index].is_at_tip() or pens[start].is_at_tip() or pens[end].is_at_tip())
}

pub fn Pen.is_at_tip(self) -> Bool { @clearance < body_gap }

// Each side gets less than half of the gap between them. The two sides of a tip get some until they
// all but touch, since it draws back by closing them in.
fn Pen.share_gap(edit self, own_side: Point, far_side: Point, is_neighbor: Bool) {
  gap = distance(own_side, far_side)
  facing = (far_side - own_side) / gap
  room = if is_neighbor {
    max(gap - least_neighbor_gap, 0.0) / 3.0
  } else {
    max(gap - @clearance, 0.0) / 2.0
  }

  @fences.push(Fence { facing, limit: own_side.dot(facing) + room })
}
