import ./helpers { are_simple_and_apart }
import ./session { Session }

test "each example hatches what its name promises" {
  seed = each(0..6)
  counts = Example.all.map(example => Session(example.cues(seed), :steadily).sheet.serpents.size)
  expect counts == [1, 1, 1, 3, 3, 1]
}

test "each example plays out without a crossing, and only the snare is held" {
  set_time_limit(120s)
  example = each(Example.surf, :labyrinth, :spiral, :knot, :nest, :snare)
  var session = Session(example.cues(1), :steadily)
  for tick in 0..5000 {
    session.advance()
    living = session.sheet.serpents.filter(it => tick % 20 == 0 and it.phase != :tiny)
    expect are_simple_and_apart(living.map(it => it.body.beads))
  }

  expect session.sheet.serpents.all(it => it.phase == if example == :snare { :held } else { :tiny })
}
