test "a design reads back as it was written" (design: Design) {
  expect read_design(design.written()) == design
}

test "links that have been shared keep their meaning" {
  stroke = [Spot { x: 392, y: 392 }, Spot { x: 600, y: 392 }, Spot { x: 600, y: 600 }]
  cues = [
    Cue { tick: 0, change: :draw(Stroke { line: stroke }) },
    Cue { tick: 35, change: :add_pin(Spot { x: 500, y: 500 }) },
  ]
  expect read_design("woad.beads.often.draw-0-c8c8ioc8ioio.pin-35-fkfk")
    == Design { ink: :woad, pattern: :beads, spacing: :often, cues }
}

test "a damaged design is refused" {
  cue = each(
    "draw-0-c8c",
    "draw-0",
    "pin-0-",
    "pin-0-c8c8c8c8",
    "pin-0-00c8",
    "pin-x-c8c8",
    "move-0-c8c8",
    "move-0-c8c8c8c8c8c8",
    "move-0-c8c800c8",
    "pin-0-éé",
    "",
    "off-0-c8c8",
    "fold1-0-c8c8",
    "fold13-0-c8c8",
  )
  expect read_design("woad.beads.often.{cue}") is none
  expect read_design("woad.beads") is none and read_design("pink.beads.often") is none
}

test "a symmetric stroke is written as its line and its symmetry" {
  line = [Spot { x: 392, y: 392 }, Spot { x: 600, y: 392 }]
  expect read_design("woad.beads.often.mirror-0-c8c8ioc8.fold12-7-c8c8ioc8")?.cues == [
    Cue { tick: 0, change: :draw(Stroke { line, symmetry: :mirror }) },
    Cue { tick: 7, change: :draw(Stroke { line, symmetry: :fold12 }) },
  ]
}

test "a move is written as the pin's old place and then its new one" {
  expect read_design("woad.beads.often.move-40-fkfkiofk")?.cues
    == [Cue { tick: 40, change: :move_pin(Spot { x: 500, y: 500 }, Spot { x: 600, y: 500 }) }]
}

fn opens(cues: Str) -> Bool {
  link = read_link("woad.beads.often{cues}")
  expect link != :damaged
  link is :sound(_)
}

test "a move counts as one of a link's 5,000 pins and pulls" {
  pin_changes = ".pin-0-c8c8.pull-0-c8c8".repeat(2499) + ".pin-0-c8c8"
  expect opens(pin_changes + ".move-0-c8c8fkfk")
    and not opens(pin_changes + ".move-0-c8c8fkfk".repeat(2))
}

test "a symmetric stroke is one stroke in a link, but every copy's points and line count" {
  expect opens(".fold12-0-c8c8".repeat(100)) and not opens(".fold12-0-c8c8".repeat(101))
  expect opens(".fold10-0-" + "c8c8".repeat(10_000))
  expect not opens(".fold10-0-" + "c8c8".repeat(10_001))

  // Each way between (200, 200) and (800, 200) is 60 cm. With an odd number of points, it's closed.
  expect opens(".fold4-0-6868" + "p0686868".repeat(208))
  expect not opens(".fold4-0-6868" + "p0686868".repeat(209))

  // This one is 999.6 m in all before its two joins, which are 60 cm each.
  expect not opens(".mirror-0-" + "6868p068".repeat(417))
  expect opens(".mirror-0-" + "6868p068".repeat(416))
}
