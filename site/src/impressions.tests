import ./design { read_design }
import ./helpers { box }
import ./geometry { point }
import ./session { Session }
import ./sheet { Sheet }

test "a serpent that's drawn round another is printed under it" {
  var sheet = Sheet()
  sheet.draw(box(400, 400, 600, 600), :steadily)
  sheet.draw(box(200, 200, 800, 800), :steadily)
  expect impressions_of(sheet.serpents).map(it => it.number) == [2, 1]
}

test "each skin has a later shade than the one before, and a held serpent's use them all" {
  var sheet = Sheet()
  sheet.draw(box(300, 300, 700, 700), :steadily)
  for pin in [point(400.0, 400.0), point(600.0, 400.0), point(500.0, 600.0)] { sheet.add_pin(pin) }
  while sheet.is_moving() { sheet.tick() }
  impression = impressions_of(sheet.serpents)[0]
  tones = impression.skins.map(skin => impression.tone(skin))
  expect tones.first() == 0.0 and tones.last() == 1.0
  expect every i in 1..tones.size { tones[i - 1] < tones[i] }
}

// The figures are those that the program gave before it had symmetry.
test "an older link keeps its print" {
  set_time_limit(120s)
  link = "woad.beads.seldom.draw-0-c8c8ioioioc8c8io.pin-9-hkfk.draw-20-9a9am09am0m09am0.draw-31-3434683468683468"
  design = read_design(link) else panic("the link should be readable")
  var session = Session(design.cues, design.spacing)
  while session.is_running() { session.advance() }
  summaries = impressions_of(session.sheet.serpents).map(it => {
    lengths = it.skins.sum(skin => skin.length).to_fixed(6)
    "{it.number}: {it.skins.size} skins, {lengths} mm, from tone {it.tone(it.skins[0])}"
  })

  expect summaries == [
    "3: 15 skins, 14964.045042 mm, from tone 0",
    "1: 4 skins, 1295.791412 mm, from tone 0",
    "2: 4 skins, 1271.902912 mm, from tone 1",
    "4: 4 skins, 1065.992549 mm, from tone 1",
  ]
}
