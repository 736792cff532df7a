import random
import ./design { Design }
import ./geometry { point }
import ./helpers { are_simple_and_apart, box }
import ./sheet_helpers { has_no_slipped_pin, is_rightly_at_rest, living_bodies, session_of }
import ./symmetry { Symmetry }

fn draw_square(from: Int, to: Int) -> Change {
  :draw(Stroke { line: box(from, from, to, to).map(Spot.nearest) })
}

fn Session.advance_by(edit self, ticks: Int) {
  for _ in 0..ticks { @advance() }
}

fn Session.finish(edit self) {
  while @is_running() { @advance() }
}

// What its link comes to, once that has played to the end.
fn Session.replayed_from_link(self) -> Session {
  design = Design { ink: :woad, pattern: :beads, spacing: @spacing, cues: @cues }
  var again = session_of(design.written())
  again.finish()
  again
}

const left_pin = Spot { x: 400, y: 500 }
const right_pin = Spot { x: 600, y: 500 }

test "playing the record again gives exactly the same sheet" {
  var session = Session([], :steadily)
  expect session.make(draw_square(300, 700)) == 1
  session.advance_by(100)
  expect session.make(:add_pin(left_pin)) == 0 and session.make(:add_pin(right_pin)) == 0
  expect session.make(draw_square(200, 800)) == 1
  session.finish()
  _ = session.make(:pull_pin(left_pin))
  session.finish()

  var again = Session(session.cues, :steadily)
  expect again.sheet.serpents.size == 1 and again.sheet.pins.is_empty()
  again.finish()
  expect again == session
}

test "a change during a replay goes before the cues that are still to come" {
  var session = Session(
    [Cue { tick: 0, change: draw_square(300, 700) }, Cue { tick: 50, change: :add_pin(left_pin) }],
    :often,
  )
  session.advance_by(20)
  _ = session.make(:add_pin(right_pin))
  session.advance_by(30)
  expect session.cues.map(cue => cue.tick) == [0, 20, 50]
  expect session.sheet.pins == [right_pin.point(), left_pin.point()]
}

test "a move is played again at the moment when it was made" {
  var session = Session([], :often)
  for change in [draw_square(300, 700), :add_pin(left_pin)] { _ = session.make(change) }
  session.advance_by(30)
  _ = session.make(:move_pin(left_pin, right_pin))

  var again = Session(session.cues, :often)
  again.advance_by(29)
  expect again.sheet.pins == [left_pin.point()]
  again.advance()
  expect again.sheet.pins == [right_pin.point()] and again == session
}

test "a recorded move does nothing if a move during the replay has taken its pin or its place" {
  (top, bottom) = (Spot { x: 500, y: 400 }, Spot { x: 500, y: 600 })
  var session = Session([], :often)
  for change in [draw_square(300, 700), :add_pin(left_pin), :add_pin(top)] {
    _ = session.make(change)
  }

  session.advance_by(30)
  _ = session.make(:move_pin(left_pin, right_pin))

  (from, to, pins) =
    each((left_pin, bottom, [bottom, top]), (top, right_pin, [left_pin, right_pin]))
  var again = Session(session.cues, :often)
  again.advance_by(10)
  _ = again.make(:move_pin(from, to))
  again.advance_by(30)
  expect again.sheet.pins == pins.map(spot => spot.point())
}

test "playing the record up to any moment gives the sheet as it was then, even once time runs out" {
  start = each(u32(0), 40, u32.max_value())
  var session = Session([Cue { tick: start, change: draw_square(450, 550) }], :often)
  for _ in 0..10 {
    session.advance_by(7)
    var again = Session(session.cues, :often)
    again.advance_by(session.moment)
    expect again == session
  }
}

test "an empty wait is skipped, however long it is" {
  var session = Session([Cue { tick: u32.max_value(), change: draw_square(450, 550) }], :often)
  expect session.is_running() and session.sheet.serpents.is_empty()
  session.advance()
  expect session.sheet.serpents.size == 1
  session.finish()
}

test "a stroke that hatches nothing isn't recorded" {
  var session = Session([], :often)
  expect session.make(draw_square(500, 505)) == 0 and session.cues.is_empty()
}

fn random_spot(edit rng: random.Rng, low: Int, high: Int) -> Spot {
  Spot.nearest(point(F64(rng.between(low, high)), F64(rng.between(low, high))))
}

// Moves on, and expects that nothing crosses and no pin slips on the way.
fn Session.watch_for(edit self, ticks: Int) {
  start = copy @sheet
  for _ in 0..ticks {
    if not @is_running() { break }
    @advance()
    expect are_simple_and_apart(living_bodies(@sheet))
  }

  expect has_no_slipped_pin(start, @sheet)
}

fn Session.pull_any_pin(edit self, edit rng: random.Rng) {
  if rng.choice(@sheet.pins) is some(pin) { _ = @make(:pull_pin(Spot.nearest(pin))) }
}

test "nothing crosses, slips or wedges when strokes and crowded pins come and go among moving serpents" {
  set_time_limit(120s)

  // With 23 and 328, pins once wedged a tip. With the four after those, two beads of a squeezed tip
  // once met and then crossed.
  seed = each(0, 23, 328, 198, 587, 605, 701)
  var rng = random.new(seed), session = Session([], :seldom)
  for _ in 0..4 {
    _ = session.make(:draw(Stroke {
      line: List.filled_by(7, _ => random_spot(edit rng, 200, 800)),
    }))

    for _ in 0..12 { _ = session.make(:add_pin(random_spot(edit rng, 400, 600))) }
    session.pull_any_pin(edit rng)
    session.watch_for(5 * rng.below(30))
  }

  session.watch_for(3000)
  expect not session.is_running() and is_rightly_at_rest(session.sheet)
}

test "one pin never holds anything, wherever it's put among strokes and moving serpents" {
  set_time_limit(120s)
  seed = each(0..12)
  var rng = random.new(seed), session = Session([], :seldom)
  for _ in 0..5 {
    _ = session.make(:draw(Stroke {
      line: List.filled_by(7, _ => random_spot(edit rng, 300, 700)),
    }))

    session.watch_for(rng.below(40))

    // The pin moves to somewhere on or beside a body, where it's most likely to catch.
    beads = living_bodies(session.sheet).flat_map(body => body)
    bead = rng.choice(beads) else continue
    session.pull_any_pin(edit rng)
    beside = point(F64(rng.between(-12, 12)), F64(rng.between(-12, 12)))
    _ = session.make(:add_pin(Spot.nearest(bead + beside)))
    session.watch_for(rng.below(40))
  }

  session.watch_for(3000)
  expect session.sheet.pins.size == 1 and session.sheet.serpents.all(it => it.phase == :tiny)
}

test "held serpents go on to a new rest as their pins are pulled, and the last pin holds none" {
  set_time_limit(120s)
  seed = each(0, 1, 2, 244, 311)
  var rng = random.new(seed), session = Session([], :seldom)
  for _ in 0..3 {
    _ = session.make(:draw(Stroke {
      line: List.filled_by(6, _ => random_spot(edit rng, 250, 750)),
    }))

    for _ in 0..6 { _ = session.make(:add_pin(random_spot(edit rng, 350, 650))) }
    session.watch_for(rng.below(200))
  }

  while session.sheet.pins.size > 1 {
    session.watch_for(3000)
    expect is_rightly_at_rest(session.sheet)
    for _ in 0..min(3, session.sheet.pins.size - 1) { session.pull_any_pin(edit rng) }
  }

  session.watch_for(3000)
  expect session.sheet.serpents.all(it => it.phase == :tiny)
}

test "any mix of strokes, pins and waits plays again exactly, from the text of its link" {
  set_time_limit(120s)
  var rng = random.new(each(0..8)), session = Session([], :often)
  for _ in 0..20 {
    match rng.below(6) {
      0 => _ = session.make(:draw(Stroke {
        line: List.filled_by(5, _ => random_spot(edit rng, 350, 650)),
      }))
      1 | 2 => _ = session.make(:add_pin(random_spot(edit rng, 420, 580)))
      3 => session.pull_any_pin(edit rng)
      4 => session.advance_by(rng.below(40))
      else => session.finish()
    }
  }

  session.finish()
  expect session.replayed_from_link() == session and not session.sheet.serpents.is_empty()
}

test "as pins move among serpents, nothing crosses or slips, and the link plays it all exactly" {
  set_time_limit(120s)
  var rng = random.new(each(0..8)), session = Session([], :seldom)
  for _ in 0..2 {
    _ = session.make(:draw(Stroke {
      line: List.filled_by(6, _ => random_spot(edit rng, 300, 700)),
    }))
  }

  for _ in 0..8 { _ = session.make(:add_pin(random_spot(edit rng, 400, 600))) }
  for _ in 0..8 {
    // Some moves come while the serpents are moving, and some once they're held.
    session.watch_for(if rng.below(3) == 0 { 3000 } else { rng.below(40) })
    from = Spot.nearest(session.sheet.pins[rng.below(8)])
    _ = session.make(:move_pin(from, random_spot(edit rng, 400, 600)))
  }

  session.watch_for(3000)
  expect is_rightly_at_rest(session.sheet) and session.sheet.pins.size == 8
  expect session.replayed_from_link() == session and not session.sheet.serpents.is_empty()
}

test "a sliver that goes round one pin slips free of the pins that crowd its tip" {
  set_time_limit(120s)
  link = "woad.beads.seldom.draw-0-gvdsnqm1njm8goe3.pin-0-lmk7.pin-0-n5lc.pin-0-kmie.draw-61-osocca84c482omoa.pin-61-esbl.pin-61-cm8k.pin-61-gjds.pin-61-hbet.pin-61-e5as.pin-61-i7g4.pin-61-i6fl.draw-137-hikop0gcovglhhl1.pin-164-eiat.pin-164-lujj.pin-164-h4e9.pin-164-kdi3.pin-164-kqjc.pin-164-dlac"
  var session = session_of(link)
  session.advance_by(164)
  session.watch_for(3000)
  (serpents, pins) = (session.sheet.serpents, session.sheet.pins)
  expect serpents.map(it => it.phase) == [:held, :tiny, :tiny, :tiny]
  expect pins.count(pin => helpers.encloses(serpents[0].body.beads, pin)) == 3
}

test "a symmetric drawing comes to rest with no crossing, and plays again exactly from its link" {
  set_time_limit(120s)
  seed = each(0..6)
  var rng = random.new(seed), session = Session([], :seldom)
  for symmetry in [Symmetry.all[1 + seed], Symmetry.all[7 + seed]] {
    var line = List.filled_by(3, _ => random_spot(edit rng, 330, 670))
    if rng.below(2) == 0 { line.push(copy line[0]) }
    _ = session.make(:draw(Stroke { line, symmetry }))
    _ = session.make(:add_pin(random_spot(edit rng, 420, 580)))
    session.watch_for(rng.below(40))
  }

  session.watch_for(3000)
  expect is_rightly_at_rest(session.sheet) and not session.sheet.serpents.is_empty()
  expect session.replayed_from_link() == session
}
