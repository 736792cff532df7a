// The sheet of paper, with its serpents and pins.
import ./geometry { Point, distance, is_inside, is_simple }
import ./nesting { Nesting, nesting_depth, new_nestings }
import ./pens { Surroundings, survey }
import ./promises { keeps_held, keeps_print, leaves_stopped, takes_no_time, takes_one_tick }
import ./serpent { Serpent, Spacing }
import ./symmetry { Stroke, Symmetry }
import ./untangle { untangle }

pub const most_serpents = 40
pub const most_pins = 60

// Serpents are in the order that they hatched, and are never removed.
pub type Sheet {
  pub readonly serpents: List<Serpent> = [],
  pub readonly pins: List<Point> = [],
  pub readonly nestings: List<Nesting> = [],
}
  claim @serpents.size <= most_serpents and @pins.size <= most_pins
  // No two pins are in the same place, so pulling one leaves none there.
  claim every j, pin in @pins {
    every earlier in @pins[..j] { earlier != pin }
  }
  // Every serpent hatched as a simple loop.
  claim every serpent in @serpents { is_simple(serpent.skins.all[0].outline) }
  // Nothing is held unless there are two pins, and a held serpent is pressed against a pin.
  claim if @serpents.any(it => it.phase == :held) {
    @pins.size >= 2 and @serpents.any(it => it.phase == :held and it.touches_pin)
  }
  // One that's held goes round at least two pins.
  claim every serpent in @serpents {
    serpent.phase != :held or @pins.count(pin => is_inside(pin, serpent.body.beads)) >= 2
  }
  claim every method { keeps_print(old @serpents, @serpents) }
  claim every method { leaves_stopped(old @serpents, @serpents) }
  claim every method except [pull_pin, move_pin] { keeps_held(old @serpents, @serpents) }
  claim every method except [add_pin, pull_pin, move_pin] { identical(@pins, old @pins) }
  claim every method except [tick] { takes_no_time(old @serpents, @serpents) }

pub fn Sheet.new() -> Sheet { Sheet {} }

// The loops that a stroke would be split into, here and now.
pub fn Sheet.loops_of(self, stroke: Stroke) -> List<List<Point>> {
  untangle(stroke.outlines(), @bodies(), symmetry: stroke.symmetry)
}

pub fn Sheet.room(self) -> Int { most_serpents - @serpents.size }

// Hatches a serpent from each of the stroke's loops.
pub fn Sheet.draw(edit self, stroke: Stroke, spacing: Spacing) {
  spec loops = untangle(stroke.outlines(), old @bodies(), symmetry: stroke.symmetry)
  spec first = old @serpents.size
  spec is_plain = stroke.symmetry == :off

  // If there isn't room for them all, a plain stroke fills the sheet and a symmetric one hatches
  // nothing.
  claim @serpents.size
    == if first + loops.size <= 40 { first + loops.size } else if is_plain { 40 } else { first }
  claim every i, serpent in @serpents[first..] { has_hatched(serpent, loops[i]) }

  // A plain stroke's serpents alternate in their shading.
  claim if is_plain {
    every i in first..@serpents.size { @serpents[i].is_reversed == (i % 2 == 1) }
  }

  // A symmetric one's are each shaded as the first would be alone, but reversed once for each loop
  // that they're inside.
  claim if not is_plain {
    every i, serpent in @serpents[first..] {
      serpent.is_reversed == ((first + nesting_depth(loops[i], loops)) % 2 == 1)
    }
  }

  @hatch(@loops_of(stroke), stroke.symmetry, spacing)
}

fn Sheet.hatch(edit self, loops: [List<Point>], symmetry: Symmetry, spacing: Spacing) {
  proved require every outline in loops { is_simple(outline) }

  // Some of a symmetric stroke's loops alone would be lopsided.
  if symmetry != :off and loops.size > @room() { return }
  older = @serpents.size
  for i, outline in loops[..min(loops.size, @room())] {
    // Every other serpent's shading runs the other way, to stand out from its neighbors, but copies
    // are shaded alike.
    reversals = older + if symmetry == :off { i } else { nesting_depth(outline, loops) }
    @serpents.push(Serpent.hatch(outline, spacing, reversals % 2 == 1))
  }

  @nestings += new_nestings(@serpents, older)
}

// Its body and its only skin are this outline, and it's about to move.
spec fn has_hatched(serpent: Serpent, outline: [Point]) -> Bool {
  serpent.phase == :tightening
    and serpent.skins.all.size == 1
    and identical(serpent.body.beads[..], outline)
    and identical(serpent.skins.all[0].outline[..], outline)
}

pub fn Sheet.add_pin(edit self, at: Point) {
  claim if old @pins.size < most_pins and not (old @pins).has(at) {
    identical(@pins, old @pins + [at])
  } else {
    identical(self, old self)
  }

  if @pins.size < most_pins and not @pins.has(at) { @pins.push(at) }
}

pub fn Sheet.pull_pin(edit self, at: Point) {
  claim not @pins.has(at)
  claim every pin in old @pins { pin == at or @pins.any(it => identical(it, pin)) }

  // Any of them may have been leaning on it, or on one that was.
  claim if (old @pins).has(at) {
    @pins.size == old @pins.size - 1
      and every serpent in @serpents { serpent.phase != :held and not serpent.is_still() }
  } else {
    identical(self, old self)
  }

  index = @pins.find(at) else return
  _ = @pins.remove(index)
  for edit serpent in @serpents { serpent.wake() }
}

// The pin is lifted over whatever lies between.
pub fn Sheet.move_pin(edit self, from: Point, to: Point) {
  // No pin is added or lost, and no other moves.
  claim @pins.size == old @pins.size
  claim every i, pin in old @pins { pin == from or identical(@pins[i], pin) }

  // It leaves its old place as a pulled pin does, so every serpent tries again.
  claim if (old @pins).has(from) and not (old @pins).has(to) {
    not @pins.has(from)
      and @pins.any(it => identical(it, to))
      and every serpent in @serpents { serpent.phase != :held and not serpent.is_still() }
  } else {
    identical(self, old self)
  }

  index = @pins.find(from) else return
  if @pins.has(to) { return }
  @pins[index] = to
  for edit serpent in @serpents { serpent.wake() }
}

pub fn Sheet.pin_near(self, at: Point, reach: F64, other_than: Point? = none) -> Point? {
  @pins
    .filter(pin => pin != other_than and distance(pin, at) <= reach)
    .min_by(pin => distance(pin, at).ordered_bits())
}

pub fn Sheet.is_moving(self) -> Bool { @serpents.any(serpent => serpent.phase == :tightening) }

// A tiny serpent has swallowed itself, and is in nobody's way.
fn Sheet.bodies(self) -> List<List<Point>> {
  @serpents.map(serpent => if serpent.phase == :tiny { [] } else { serpent.body.beads })
}

fn Sheet.wedged(self) -> List<Int> {
  List.filled_by(@serpents.size, i => i).filter(i => @serpents[i].is_wedged(@pins))
}

pub fn Sheet.tick(edit self) {
  claim @serpents.size == old @serpents.size and identical(@pins, old @pins)
  claim takes_one_tick(old @serpents, @serpents)

  // One that leans on another isn't called held while any is moving, or has only just gone.
  claim every i, serpent in @serpents {
    if serpent.phase == :held and old @serpents[i].phase != :held and serpent.touches_serpent {
      every j, other in @serpents { other.is_still() or old @serpents[j].phase == :tiny }
    }
  }

  // One that's still against pins alone, and goes round two, is held.
  claim every serpent in @serpents {
    if serpent.is_snagged(@pins) and not serpent.touches_serpent { serpent.phase == :held }
  }

  // So is one that leans on another, once they're all still and any of them is snagged.
  claim if @serpents.any(it => it.is_snagged(@pins))
      and every j, other in @serpents { other.is_still() or old @serpents[j].phase == :tiny } {
    every serpent in @serpents {
      if serpent.is_still() and serpent.touches_serpent and serpent.goes_round_two(@pins) {
        serpent.phase == :held
      }
    }
  }

  surroundings = survey(@bodies(), @pins, @wedged())
  are_all_still = tick_each(edit @serpents, surroundings)
  if @serpents.any(it => it.is_snagged(@pins)) {
    stop_those_held(edit @serpents, @pins, are_all_still)
  }
}

// Returns whether all that were living are now still.
fn tick_each(edit serpents: [Serpent], surroundings: [Surroundings]) -> Bool {
  claim takes_one_tick(old serpents, serpents) and keeps_print(old serpents, serpents)
  claim every j, was in old serpents {
    if was.phase == :tightening { serpents[j].phase != :held } else { identical(serpents[j], was) }
  }

  claim result == every j, was in old serpents { serpents[j].is_still() or was.phase == :tiny }

  var are_all_still = true
  for i in 0..serpents.size {
    edit serpent = serpents[i]
    if serpent.phase == :tiny { continue }
    serpent.tick(surroundings[i])
    if not serpent.is_still() { are_all_still = false }
  }

  are_all_still
}

fn stop_those_held(edit serpents: [Serpent], pins: [Point], are_all_still: Bool) {
  claim takes_no_time(old serpents, serpents)
  claim every j, was in old serpents { is_judged(was, serpents[j], pins, are_all_still) }

  for edit serpent in serpents {
    if serpent.is_still() and serpent.goes_round_two(pins) { serpent.stop_if_held(are_all_still) }
  }
}

spec fn is_judged(was: Serpent, now: Serpent, pins: [Point], are_all_still: Bool) -> Bool {
  spec is_stuck = if was.touches_serpent { are_all_still } else { was.touches_pin }
  now.phase
      == (if was.is_still() and is_stuck and was.goes_round_two(pins) { :held } else { was.phase })
    and now.is_still() == was.is_still()
    and now.touches_pin == was.touches_pin
    and now.touches_serpent == was.touches_serpent
}
