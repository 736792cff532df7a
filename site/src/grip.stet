// A pin that's in hand.
import ./geometry { Point, distance }
import ./session { Change }
import ./sheet { Sheet }
import ./spot { Spot }

// The pin that a tap here would pull.
pub fn pin_under(at: Point, slack: F64, sheet: Sheet, other_than: Spot? = none) -> Spot? {
  sheet.pin_near(Spot.nearest(at).point(), 8.0 + slack, other_than: other_than?.point())
    .map(Spot.nearest)
}

pub type Grip {
  pin: Spot,
  // This isn't a Spot, since a drag outward from the margin has to count as going somewhere.
  start: Point,
  slack: F64,
  // It's none until the hand has gone farther than `slack` from its start.
  carried_to: Spot? = none,
}

// It's none if there's no pin within reach.
pub fn Grip.at(start: Point, slack: F64, sheet: Sheet) -> Grip? {
  Grip { pin: try pin_under(start, slack, sheet), start, slack }
}

pub fn Grip.carry(edit self, to: Point) {
  if @carried_to is not none or distance(@start, to) > @slack { @carried_to = Spot.nearest(to) }
}

pub fn Grip.meaning(self, sheet: Sheet) -> Change {
  // It moves its pin if it has gone anywhere, and otherwise pulls it, whatever is on the sheet by
  // now.
  claim match result {
    :move_pin(from, _) => from == @pin and @carried_to is not none
    :pull_pin(pulled) => pulled == @pin and @carried_to is none
    :add_pin(_) | :draw(_) => false
  }

  to = @carried_to else return :pull_pin(@pin)
  :move_pin(@pin, @landing(to, sheet))
}

// A pin that's let go on another is aimed at that one's own place, which the sheet refuses.
fn Grip.landing(self, to: Spot, sheet: Sheet) -> Spot {
  if to == @pin { return to }
  pin_under(to.point(), @slack, sheet, other_than: @pin) else to
}

// The pins as they're shown, with this one under the hand.
pub fn Grip.shown(self, pins: [Point]) -> List<Point> {
  to = @carried_to else return pins
  pins.map(pin => if pin == @pin.point() { to.point() } else { pin })
}
