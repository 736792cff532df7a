test "a draft reads back as it was written" (revisions: List<Revision>, last: Piece) {
  var draft = Draft()
  for revision in revisions + [:add(last)] {
    expect read_draft(draft.written()) == draft
    draft.revise(revision)
  }

  expect read_draft(draft.written()) == draft
}

test "a saved draft keeps its meaning, and a damaged piece is left out" {
  draft = read_draft("c8c8.xyz..ioc8ioio")
  expect draft.corners() == [Spot { x: 392, y: 392 }]
  expect draft.line().map(spot => (spot.x, spot.y)) == [(392, 392), (600, 392), (600, 600)]
}
