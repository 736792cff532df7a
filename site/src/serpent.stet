// One serpent's life: it tightens, sheds at regular intervals, and stops.
import math { tau }
import ./body { Body, step_time }
import ./geometry { Point, area, is_inside, perimeter }
import ./pens { Surroundings }
import ./skins { Skins }

pub const tiny_length = 80.0

// A serpent is still once it has gone this many ticks without shortening by a hair.
const patience = 20
const hair = 0.01

// It has stalled after this many, so one that's wedged gets free before the rest give up on it.
const ticks_to_stall = 10

const free_steps = 3
const most_steps = 48

// The area that any free serpent swallows in a tick.
const mouthful = tau * step_time * F64(free_steps)

pub type Phase = tightening | tiny | held

// A serpent that's `width` across sheds about `width / millimeters` skins.
pub table Spacing | label: Str | millimeters: F64 {
  often           | "Often"    | 9.0
  steadily        | "Steadily" | 16.0
  seldom          | "Seldom"   | 28.0
}

pub type Interval = Int where it >= 1

pub type Serpent {
  pub readonly body: Body,
  pub readonly skins: Skins,
  pub readonly phase: Phase,
  // The side of a square with the area that it hatched with.
  pub readonly width: F64,
  // Whether its skins take the ink's shades from last to first.
  pub readonly is_reversed: Bool,
  // These two are in ticks.
  pub readonly interval: Interval,
  pub readonly age: Int = 0,
  steps: Int = free_steps,
  length_when_last_moved: F64,
  ticks_still: Int = 0,
  has_stalled: Bool = false,
  pub readonly touches_pin: Bool = false,
  pub readonly touches_serpent: Bool = false,
}
  // It has stopped as tiny just when it's 8 cm long or less.
  claim (@phase == :tiny) == (perimeter(@body.beads) <= 80.0)
  // It never gets longer, so it's never longer than its last skin.
  claim every method { perimeter(@body.beads) <= perimeter(old @body.beads) }
  claim perimeter(@body.beads) <= @skins.latest().length
  // The count of still ticks is of ticks in which, all together, it has shortened by under a hair.
  claim 0 <= @ticks_still <= @age
  claim perimeter(@body.beads) <= @length_when_last_moved
  claim not (@length_when_last_moved - perimeter(@body.beads) >= hair)
  claim every method { counts_on(old self, self) }
  // It's never called held unless it has stopped shortening, with something in its way.
  claim if @phase == :held {
    @ticks_still >= patience and (@touches_pin or @touches_serpent)
  }

// Whether the count of still ticks has gone on from an earlier one, or else has started again
// since.
spec fn counts_on(earlier: Serpent, later: Serpent) -> Bool {
  spec still_since = later.age - later.ticks_still
  earlier.age <= later.age
    and (still_since > earlier.age
      or (still_since >= earlier.age - earlier.ticks_still
        and identical(later.length_when_last_moved, earlier.length_when_last_moved)))
}

// A held serpent has shortened by less than 0.01 mm in the last 20 ticks of its life.
pub proof fn held_is_still(life: [Serpent], then: Int, now: Int) {
  require every i in 1..life.size { counts_on(life[i - 1], life[i]) }
  require 0 <= then <= now < life.size
  require life[now].phase == :held and life[then].age >= life[now].age - 20

  claim life[now].age >= 20 and not (life[then].length() - life[now].length() >= 0.01)

  prove every i in then..life.size { counts_on(life[then], life[i]) }

  shorter_loses_less(life[then].length(), life[now].length_when_last_moved, life[now].length())
}

proof fn shorter_loses_less(shorter: F64, longer: F64, left: F64) {
  require shorter <= longer
  claim if shorter - left >= hair { longer - left >= hair }
}

fn phase_of(outline: [Point]) -> Phase {
  if perimeter(outline) <= tiny_length { :tiny } else { :tightening }
}

pub fn Serpent.hatch(outline: [Point], spacing: Spacing, is_reversed: Bool) -> Serpent {
  width = area(outline).sqrt()
  Serpent {
    body: Body(outline),
    skins: Skins(outline),
    phase: phase_of(outline),
    width,
    is_reversed,
    interval: (width * spacing.millimeters / mouthful).round().to_int_clamped(1, 1000),
    length_when_last_moved: perimeter(outline),
  }
}

pub fn Serpent.length(self) -> F64 { perimeter(@body.beads) }

// About how many skins it sheds in all, if nothing holds it.
pub fn Serpent.full_count(self) -> F64 { @width * @width / (mouthful * F64(@interval)) }

pub fn Serpent.is_still(self) -> Bool { @phase != :tiny and @ticks_still >= patience }

pub fn Serpent.goes_round_two(self, pins: [Point]) -> Bool {
  pins.count(pin => is_inside(pin, @body.beads)) >= 2
}

pub fn Serpent.is_snagged(self, pins: [Point]) -> Bool {
  @is_still() and @touches_pin and @goes_round_two(pins)
}

// A loop round one pin or none always has a way out, however tight.
pub fn Serpent.is_wedged(self, pins: [Point]) -> Bool { @has_stalled and not @goes_round_two(pins) }

pub fn Serpent.tick(edit self, surroundings: Surroundings) {
  // One that has stopped neither moves nor sheds.
  claim if old @phase != :tightening { identical(self, old self) } else { @age == old @age + 1 }

  // It sheds only at its regular times, and always then if it is a millimeter shorter.
  claim if @age % @interval != 0 { identical(@skins, old @skins) }
  claim if old @phase == :tightening
      and @age % @interval == 0
      and old @skins.latest().length - @length() >= 1.0 {
    @skins.all.size == old @skins.all.size + 1 and identical(@skins.latest().outline, @body.beads)
  }

  // A tick in which it doesn't shorten always counts toward being still.
  claim if old @phase == :tightening and identical(@length(), old @length()) {
    @ticks_still == old @ticks_still + 1
  }

  if @phase != :tightening { return }
  swept = @body.shorten(surroundings.pens, @steps)
  @phase = phase_of(@body.beads)
  @steps = if surroundings.is_in_queue { free_steps } else { next_effort(@steps, swept) }
  @touches_pin = surroundings.touches_pin
  @touches_serpent = surroundings.touches_serpent
  @age += 1
  if @age % @interval == 0 and @skins.would_accept(@body.beads) {
    travels = @body.take_travels()
    @skins.shed(@body.beads, travels)
  }

  length = perimeter(@body.beads)
  if @length_when_last_moved - length >= hair {
    @length_when_last_moved = length
    @ticks_still = 0
  } else {
    @ticks_still += 1
    if @ticks_still >= ticks_to_stall and not surroundings.is_in_queue { @has_stalled = true }
  }
}

// A span between two pins would take minutes to straighten. So a serpent that isn't getting its
// mouthful pulls harder, by taking more steps in each tick.
fn next_effort(steps: Int, swept: F64) -> Int {
  (F64(steps) * mouthful / swept).to_int_clamped(
    free_steps,
    steps.clamp(free_steps, most_steps - 1) + 1,
  )
}

// One that leans on another serpent may yet be let go, so it waits until they're all still.
pub fn Serpent.stop_if_held(edit self, are_all_still: Bool) {
  claim identical(@body, old @body) and identical(@skins, old @skins)
  claim if @touches_serpent and not are_all_still { @phase == old @phase }
  claim if @is_still() and @touches_serpent and are_all_still { @phase == :held }
  claim if @is_still() and @touches_pin and not @touches_serpent { @phase == :held }

  is_stuck = if @touches_serpent { are_all_still } else { @touches_pin }
  if @phase == :tightening and @ticks_still >= patience and is_stuck { @phase = :held }
}

// Lets a held serpent try again, after a pin has gone or moved.
pub fn Serpent.wake(edit self) {
  claim @phase != :held and not @is_still()
  claim identical(@body, old @body) and identical(@skins, old @skins)

  if @phase == :held { @phase = :tightening }
  @ticks_still = 0
  @has_stalled = false
  @steps = free_steps
}
