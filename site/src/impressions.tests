import ./helpers { box }
import ./geometry { point }
import ./sheet { Sheet }

test "a serpent that's drawn round another is printed under it" {
  var sheet = Sheet()
  sheet.draw(box(400, 400, 600, 600), :steadily)
  sheet.draw(box(200, 200, 800, 800), :steadily)
  expect impressions_of(sheet.serpents).map(it => it.number) == [2, 1]
}

test "each skin has a later shade than the one before, and a held serpent's use them all" {
  var sheet = Sheet()
  sheet.draw(box(300, 300, 700, 700), :steadily)
  for pin in [point(400.0, 400.0), point(600.0, 400.0), point(500.0, 600.0)] { sheet.add_pin(pin) }
  while sheet.is_moving() { sheet.tick() }
  impression = impressions_of(sheet.serpents)[0]
  tones = impression.skins.map(skin => impression.tone(skin))
  expect tones.first() == 0.0 and tones.last() == 1.0
  expect every i in 1..tones.size { tones[i - 1] < tones[i] }
}
