// A sheet, with a record of what was done to it and when. Nothing in the flow is random, so playing
// the record again gives the same print.
import ./promises { keeps_held, keeps_print, leaves_stopped, takes_no_time, takes_one_tick }
import ./serpent { Spacing }
import ./sheet { Sheet }
import ./spot { Spot }
import ./symmetry { Stroke }

pub type Change = draw(Stroke) | add_pin(Spot) | pull_pin(Spot) | move_pin(from: Spot, to: Spot)

spec fn lifts_pin(change: Change) -> Bool { change is :pull_pin(_) | :move_pin(_, _) }

pub data Cue { tick: u32, change: Change }

// The first `played` cues have happened.
pub type Session {
  pub readonly spacing: Spacing,
  pub readonly cues: List<Cue>,
  pub readonly sheet: Sheet = Sheet(),
  // How many times it has moved on. Playing the record that far gives this very sheet.
  pub readonly moment: Int = 0,
  played: Int = 0,
  tick: u32 = 0,
}
  claim 0 <= @played <= @cues.size
  claim every method { keeps_print(old @sheet.serpents, @sheet.serpents) }
  claim every method { leaves_stopped(old @sheet.serpents, @sheet.serpents) }
  claim every method except [make] { identical(@cues, old @cues) }
  claim every method except [advance] { takes_no_time(old @sheet.serpents, @sheet.serpents) }

pub fn Session.new(take cues: List<Cue>, spacing: Spacing) -> Session {
  var session = Session { spacing, cues }
  session.play_due_cues()
  session
}

pub fn Session.is_running(self) -> Bool { @sheet.is_moving() or @played < @cues.size }

// Makes a change now. Returns how many serpents it hatched.
pub fn Session.make(edit self, take change: Change) -> Int {
  claim lifts_pin(old change) or keeps_held(old @sheet.serpents, @sheet.serpents)

  // A pin that's pulled is gone from the sheet, and then nothing is held.
  claim if old change is :pull_pin(spot) and (old @sheet.pins).has(spot.point()) {
    not @sheet.pins.has(spot.point()) and @sheet.serpents.all(it => it.phase != :held)
  }

  // A move adds and loses no pin, and moves no other. Its own arrives, unless the place is taken.
  claim if old change is :move_pin(from, to) {
    @sheet.pins.size == old @sheet.pins.size and every i, pin in old @sheet.pins {
      spec is_moved = pin == from.point() and not (old @sheet.pins).has(to.point())
      identical(@sheet.pins[i], if is_moved { to.point() } else { pin })
    }
  }

  // Whatever changed the sheet is recorded, at this moment, and no earlier cue is lost.
  claim if old change is :draw(_) and @sheet.serpents.size == old @sheet.serpents.size {
    identical(@cues, old @cues)
  } else {
    spec (played, cues) = (old @played, old @cues)
    @cues == cues[..played] + [Cue { tick: @tick, change: old change }] + cues[played..]
  }

  before = @sheet.serpents.size
  @perform(change)
  hatched = @sheet.serpents.size - before
  if change is :draw(_) and hatched == 0 { return 0 }
  @cues.insert(@played, Cue { tick: @tick, change })
  @played += 1
  hatched
}

// Moves on by a tick, or to the next cue if there's nothing to watch until then.
pub fn Session.advance(edit self) {
  claim takes_one_tick(old @sheet.serpents, @sheet.serpents)
  claim keeps_held(old @sheet.serpents, @sheet.serpents)
    or any i in old @played..@played { lifts_pin(@cues[i].change) }

  if @is_running() { @moment += 1 }
  if @sheet.is_moving() {
    @sheet.tick()
    @tick = u32.of(Int(@tick) + 1) else @tick
  } else if @cues.get(@played) is some(next) {
    @tick = next.tick
  }

  @play_due_cues()
}

fn Session.play_due_cues(edit self) {
  claim keeps_held(old @sheet.serpents, @sheet.serpents)
    or any i in old @played..@played { lifts_pin(@cues[i].change) }

  while @played < @cues.size and @cues[@played].tick <= @tick {
    @perform(copy @cues[@played].change)
    @played += 1
  }
}

fn Session.perform(edit self, change: Change) {
  claim lifts_pin(change) or keeps_held(old @sheet.serpents, @sheet.serpents)

  match change {
    :draw(stroke) => @sheet.draw(stroke, @spacing)
    :add_pin(spot) => @sheet.add_pin(spot.point())
    :pull_pin(spot) => @sheet.pull_pin(spot.point())
    :move_pin(from, to) => @sheet.move_pin(from.point(), to.point())
  }
}
