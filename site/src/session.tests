import ./helpers { box }

fn square(from: Int, to: Int) -> Change { :draw(box(from, from, to, to).map(Spot.nearest)) }

fn Session.advance_by(edit self, ticks: Int) {
  for _ in 0..ticks { @advance() }
}

fn Session.finish(edit self) {
  while @is_running() { @advance() }
}

const left_pin = Spot { x: 400, y: 500 }
const right_pin = Spot { x: 600, y: 500 }

test "playing the record again gives exactly the same sheet" {
  var session = Session([], :steadily)
  expect session.make(square(300, 700)) == 1
  session.advance_by(100)
  expect session.make(:add_pin(left_pin)) == 0 and session.make(:add_pin(right_pin)) == 0
  expect session.make(square(200, 800)) == 1
  session.finish()
  _ = session.make(:pull_pin(left_pin))
  session.finish()

  var again = Session(session.cues, :steadily)
  expect again.sheet.serpents.size == 1 and again.sheet.pins.is_empty()
  again.finish()
  expect again == session
}

test "a change during a replay goes before the cues that are still to come" {
  var session = Session(
    [Cue { tick: 0, change: square(300, 700) }, Cue { tick: 50, change: :add_pin(left_pin) }],
    :often,
  )
  session.advance_by(20)
  _ = session.make(:add_pin(right_pin))
  session.advance_by(30)
  expect session.cues.map(cue => cue.tick) == [0, 20, 50]
  expect session.sheet.pins == [right_pin.point(), left_pin.point()]
}

test "an empty wait is skipped, however long it is" {
  var session = Session([Cue { tick: u32.max_value(), change: square(450, 550) }], :often)
  expect session.is_running() and session.sheet.serpents.is_empty()
  session.advance()
  expect session.sheet.serpents.size == 1
  session.finish()
}

test "a stroke that hatches nothing isn't recorded" {
  var session = Session([], :often)
  expect session.make(square(500, 505)) == 0 and session.cues.is_empty()
}
