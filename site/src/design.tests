test "a design reads back as it was written" (design: Design) {
  expect read_design(design.written()) == design
}

test "links that have been shared keep their meaning" {
  stroke = [Spot { x: 392, y: 392 }, Spot { x: 600, y: 392 }, Spot { x: 600, y: 600 }]
  cues = [
    Cue { tick: 0, change: :draw(stroke) },
    Cue { tick: 35, change: :add_pin(Spot { x: 500, y: 500 }) },
  ]
  expect read_design("woad.beads.often.draw-0-c8c8ioc8ioio.pin-35-fkfk")
    == Design { ink: :woad, pattern: :beads, spacing: :often, cues }
}

test "a damaged design is refused" {
  cue = each(
    "draw-0-c8c",
    "draw-0",
    "pin-0-",
    "pin-0-c8c8c8c8",
    "pin-0-00c8",
    "pin-x-c8c8",
    "pin-0-éé",
    "",
  )
  expect read_design("woad.beads.often.{cue}") is none
  expect read_design("woad.beads") is none and read_design("pink.beads.often") is none
}
