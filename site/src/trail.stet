// A stroke, or a piece of a draft, that's still being drawn. If it never goes anywhere, it's a tap.
import ./draft { Piece, snapped }
import ./geometry { Point, distance }
import ./grip { pin_under }
import ./session { Change }
import ./sheet { Sheet }
import ./spot { Spot }
import ./symmetry { Stroke, Symmetry }

// Points that are closer than this add nothing but the shaking of the hand.
const least_step = 3.0

// `slack` is how far a tap may wander, which is farther for a finger or on a small screen.
pub type Trail { pub readonly spots: List<Spot>, slack: F64 }
  claim not @spots.is_empty()

pub fn Trail.new(at: Point, slack: F64) -> Trail { Trail { spots: [Spot.nearest(at)], slack } }

pub fn Trail.extend(edit self, to: Point) {
  spot = Spot.nearest(to)
  if distance(@spots[@spots.size - 1].point(), spot.point()) >= least_step { @spots.push(spot) }
}

pub fn Trail.is_tap(self) -> Bool {
  @spots.all(spot => distance(spot.point(), @spots[0].point()) <= @slack)
}

// A tap pulls out the pin that it's on by now, or else puts one in.
pub fn Trail.meaning(self, sheet: Sheet, symmetry: Symmetry = :off) -> Change {
  claim result is not :move_pin(_, _)

  if not @is_tap() { return :draw(Stroke { line: @spots, symmetry }) }
  match pin_under(@spots[0].point(), @slack, sheet) {
    some(pin) => :pull_pin(pin)
    none => :add_pin(@spots[0])
  }
}

// What it adds to a draft, where a tap is a corner.
pub fn Trail.piece(self, snaps: Bool) -> Piece {
  if not @is_tap() { return @spots }
  [if snaps { snapped(@spots[0]) } else { @spots[0] }]
}
