// What a hand does between pressing and letting go. At any moment it has a trail or a grip, and
// never both.
import ./geometry { Point }
import ./grip { Grip }
import ./sheet { Sheet }
import ./trail { Trail }

pub type Gesture =
  | drawing(Trail)
  // It began on a pin with Draft off, and keeps that even if Undo brings a draft back.
  | carrying(Grip)
  // It began on a pin with Draft on. It's a piece of the draft, but has the pin while Draft is off.
  | drafting_on_pin(Trail, Grip)

pub fn Gesture.begin(at: Point, slack: F64, sheet: Sheet, is_draft_on: Bool) -> Gesture {
  grip = Grip.at(at, slack, sheet) else return :drawing(Trail(at, slack))
  if is_draft_on { :drafting_on_pin(Trail(at, slack), grip) } else { :carrying(grip) }
}

pub fn Gesture.extend(edit self, to: Point) {
  match edit self {
    :drawing(trail) => trail.extend(to)
    :carrying(grip) => grip.carry(to)
    :drafting_on_pin(trail, grip) => {
      trail.extend(to)
      grip.carry(to)
    }
  }
}

pub fn Gesture.trail(self, is_draft_on: Bool) -> Trail? {
  match self {
    :drawing(trail) => trail
    :drafting_on_pin(trail, _) if is_draft_on => trail
    :carrying(_) | :drafting_on_pin(_, _) => none
  }
}

pub fn Gesture.grip(self, is_draft_on: Bool) -> Grip? {
  match self {
    :carrying(grip) => grip
    :drafting_on_pin(_, grip) if not is_draft_on => grip
    :drawing(_) | :drafting_on_pin(_, _) => none
  }
}
