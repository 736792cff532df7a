import random
import ./helpers { are_simple_and_apart, box }

fn square(from: Int, to: Int) -> Change { :draw(box(from, from, to, to).map(Spot.nearest)) }

fn Session.advance_by(edit self, ticks: Int) {
  for _ in 0..ticks { @advance() }
}

fn Session.finish(edit self) {
  while @is_running() { @advance() }
}

const left_pin = Spot { x: 400, y: 500 }
const right_pin = Spot { x: 600, y: 500 }

test "playing the record again gives exactly the same sheet" {
  var session = Session([], :steadily)
  expect session.make(square(300, 700)) == 1
  session.advance_by(100)
  expect session.make(:add_pin(left_pin)) == 0 and session.make(:add_pin(right_pin)) == 0
  expect session.make(square(200, 800)) == 1
  session.finish()
  _ = session.make(:pull_pin(left_pin))
  session.finish()

  var again = Session(session.cues, :steadily)
  expect again.sheet.serpents.size == 1 and again.sheet.pins.is_empty()
  again.finish()
  expect again == session
}

test "a change during a replay goes before the cues that are still to come" {
  var session = Session(
    [Cue { tick: 0, change: square(300, 700) }, Cue { tick: 50, change: :add_pin(left_pin) }],
    :often,
  )
  session.advance_by(20)
  _ = session.make(:add_pin(right_pin))
  session.advance_by(30)
  expect session.cues.map(cue => cue.tick) == [0, 20, 50]
  expect session.sheet.pins == [right_pin.point(), left_pin.point()]
}

test "an empty wait is skipped, however long it is" {
  var session = Session([Cue { tick: u32.max_value(), change: square(450, 550) }], :often)
  expect session.is_running() and session.sheet.serpents.is_empty()
  session.advance()
  expect session.sheet.serpents.size == 1
  session.finish()
}

test "a stroke that hatches nothing isn't recorded" {
  var session = Session([], :often)
  expect session.make(square(500, 505)) == 0 and session.cues.is_empty()
}

fn random_spot(edit rng: random.Rng, low: Int, high: Int) -> Spot {
  Spot.nearest(point(F64(rng.between(low, high)), F64(rng.between(low, high))))
}

test "nothing crosses when strokes and crowded pins come and go among moving serpents" {
  set_time_limit(120s)

  // With all but the first of these, two beads of a squeezed tip once met and then crossed.
  seed = each(0, 198, 587, 605, 701)
  var rng = random.new(seed), session = Session([], :seldom)
  for _ in 0..4 {
    _ = session.make(:draw(List.filled_by(7, _ => random_spot(edit rng, 200, 800))))
    for _ in 0..12 { _ = session.make(:add_pin(random_spot(edit rng, 400, 600))) }
    if rng.choice(session.sheet.pins) is some(pin) {
      _ = session.make(:pull_pin(Spot.nearest(pin)))
    }

    for _ in 0..5 * rng.below(30) {
      session.advance()
      living = session.sheet.serpents.filter(it => it.phase != :tiny)
      expect are_simple_and_apart(living.map(it => it.body.beads))
    }
  }

  session.advance_by(3000)
  expect not session.is_running()
}
