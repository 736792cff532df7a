// A stroke that's still being drawn, or a pin that's being carried. If it never goes anywhere, it's
// a tap.
import ./draft { Piece, snapped }
import ./geometry { Point, distance }
import ./session { Change }
import ./sheet { Sheet }
import ./spot { Spot }
import ./symmetry { Stroke, Symmetry }

// Points that are closer than this add nothing but the shaking of the hand.
const least_step = 3.0

// `slack` is how far a tap may wander, which is farther for a finger or on a small screen.
pub type Gesture {
  pub readonly spots: List<Spot>,
  slack: F64,
  // The pin that it began on.
  pub readonly pin: Spot?,
  // A pin can't go by `spots`, which leave out small steps and any way gone beyond the margin.
  start: Point,
  latest: Spot,
  has_strayed: Bool = false,
}
  claim not @spots.is_empty()

pub fn Gesture.new(at: Point, slack: F64, pin: Spot? = none) -> Gesture {
  Gesture { spots: [Spot.nearest(at)], slack, pin, start: at, latest: Spot.nearest(at) }
}

// The pin that a tap here would pull.
pub fn pin_under(at: Point, slack: F64, sheet: Sheet, other_than: Spot? = none) -> Spot? {
  sheet.pin_near(Spot.nearest(at).point(), 8.0 + slack, other_than: other_than?.point())
    .map(Spot.nearest)
}

pub fn Gesture.extend(edit self, to: Point) {
  spot = Spot.nearest(to)
  if distance(@spots[@spots.size - 1].point(), spot.point()) >= least_step { @spots.push(spot) }
  @latest = spot
  if distance(@start, to) > @slack { @has_strayed = true }
}

pub fn Gesture.is_tap(self) -> Bool {
  @spots.all(spot => distance(spot.point(), @spots[0].point()) <= @slack)
}

// A tap pulls out the pin that it's on, or else puts one in.
pub fn Gesture.meaning(self, sheet: Sheet, symmetry: Symmetry = :off) -> Change {
  // One that began on a pin moves that pin if it has gone anywhere, and otherwise pulls it,
  // whatever is on the sheet by now.
  claim match result {
    :move_pin(from, _) => @pin == from and @has_strayed
    :pull_pin(pulled) => @pin is none or (@pin == pulled and not @has_strayed)
    :add_pin(_) | :draw(_) => @pin is none
  }

  if @pin is some(pin) {
    return if @has_strayed { :move_pin(pin, @landing(pin, sheet)) } else { :pull_pin(pin) }
  }

  if not @is_tap() { return :draw(Stroke { line: @spots, symmetry }) }
  match pin_under(@start, @slack, sheet) {
    some(pin) => :pull_pin(pin)
    none => :add_pin(@spots[0])
  }
}

// A pin that's let go on another is aimed at that one's own place, which the sheet refuses.
fn Gesture.landing(self, pin: Spot, sheet: Sheet) -> Spot {
  if @latest == pin { return pin }
  pin_under(@latest.point(), @slack, sheet, other_than: pin) else @latest
}

// The pins as they're shown, with the one that's being carried under the hand.
pub fn Gesture.shown(self, pins: [Point]) -> List<Point> {
  pins.map(pin => if @has_strayed and pin == @pin?.point() { @latest.point() } else { pin })
}

// What it adds to a draft, where a tap is a corner.
pub fn Gesture.piece(self, snaps: Bool) -> Piece {
  if not @is_tap() { return @spots }
  [if snaps { snapped(@spots[0]) } else { @spots[0] }]
}
