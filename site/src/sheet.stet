// The sheet of paper, with its serpents and pins.
import ./geometry { Point, distance }
import ./pens { survey }
import ./serpent { Serpent, Spacing }
import ./untangle { untangle }

pub const most_serpents = 40
pub const most_pins = 60

// Serpents are in the order that they hatched, and are never removed.
pub type Sheet { pub readonly serpents: List<Serpent> = [], pub readonly pins: List<Point> = [] }
  claim @serpents.size <= most_serpents and @pins.size <= most_pins

pub fn Sheet.new() -> Sheet { Sheet {} }

// Hatches a serpent from each of the stroke's loops, for as long as there's room.
pub fn Sheet.draw(edit self, stroke: [Point], spacing: Spacing) {
  for outline in untangle(stroke, @bodies()) {
    if @serpents.size < most_serpents { @serpents.push(Serpent.hatch(outline, spacing)) }
  }
}

pub fn Sheet.add_pin(edit self, at: Point) {
  if @pins.size < most_pins and not @pins.has(at) { @pins.push(at) }
}

pub fn Sheet.pull_pin(edit self, at: Point) {
  index = @pins.find(at) else return
  _ = @pins.remove(index)
  for edit serpent in @serpents { serpent.wake() }
}

pub fn Sheet.pin_near(self, at: Point, reach: F64) -> Point? {
  @pins.filter(pin => distance(pin, at) <= reach).min_by(pin => distance(pin, at).ordered_bits())
}

pub fn Sheet.is_moving(self) -> Bool { @serpents.any(serpent => serpent.phase == :tightening) }

// A tiny serpent has swallowed itself, and is in nobody's way.
fn Sheet.bodies(self) -> List<List<Point>> {
  @serpents.map(serpent => if serpent.phase == :tiny { [] } else { serpent.body.beads })
}

pub fn Sheet.tick(edit self) {
  surroundings = survey(@bodies(), @pins)
  var are_all_still = true
  for i in 0..@serpents.size {
    edit serpent = @serpents[i]
    if serpent.phase == :tiny { continue }
    serpent.tick(surroundings[i])
    if not serpent.is_still() { are_all_still = false }
  }

  for edit serpent in @serpents { serpent.stop_if_held(are_all_still) }
}
