import math { tau }
import random
import ./helpers { box, encloses }
import ./geometry { point, polar, sheet_middle }
import ./sheet { Sheet, draw_line }
import ./sheet_helpers { living_bodies, session_of }
import ./spot { Spot }
import ./symmetry { Stroke }

test "a serpent that's drawn round another is printed under it" {
  var sheet = Sheet()
  draw_line(edit sheet, box(400, 400, 600, 600), :steadily)
  draw_line(edit sheet, box(200, 200, 800, 800), :steadily)
  expect printed(sheet) == [(2, 1), (1, 1)]
}

test "each skin has a later shade than the one before, and a held serpent's use them all" {
  var sheet = Sheet()
  draw_line(edit sheet, box(300, 300, 700, 700), :steadily)
  for pin in [point(400.0, 400.0), point(600.0, 400.0), point(500.0, 600.0)] { sheet.add_pin(pin) }
  while sheet.is_moving() { sheet.tick() }
  impression = impressions_of(sheet.serpents)[0]
  tones = impression.skins.map(skin => impression.tone(skin))
  expect tones.first() == 0.0 and tones.last() == 1.0
  expect every i in 1..tones.size { tones[i - 1] < tones[i] }
}

// The figures are those that the program gave before it had symmetry.
test "an older link keeps its print" {
  set_time_limit(120s)
  link = "woad.beads.seldom.draw-0-c8c8ioioioc8c8io.pin-9-hkfk.draw-20-9a9am09am0m09am0.draw-31-3434683468683468"
  var session = session_of(link)
  while session.is_running() { session.advance() }
  summaries = impressions_of(session.sheet.serpents).map(it => {
    lengths = it.skins.sum(skin => skin.length).to_fixed(6)
    "{it.number}: {it.skins.size} skins, {lengths} mm, from tone {it.tone(it.skins[0])}"
  })

  expect summaries == [
    "3: 15 skins, 14964.045042 mm, from tone 0",
    "1: 4 skins, 1295.791412 mm, from tone 0",
    "2: 4 skins, 1271.902912 mm, from tone 1",
    "4: 4 skins, 1065.992549 mm, from tone 1",
  ]
}

// Each skin's serpent and number, from the bottom of the print to the top.
fn printed(sheet: Sheet) -> List<(Int, Int)> {
  layers_of(impressions_of(sheet.serpents), sheet.nestings).flat_map(it => {
    it.impression.skins[it.from..it.to].map(skin => (it.impression.number, skin.number))
  })
}

fn skins_of(serpent: Int, first: Int, last: Int) -> List<(Int, Int)> {
  List.filled_by(last - first + 1, i => (serpent, first + i))
}

test "a loop that's drawn round a shrunken serpent covers its older skins, and none of its later" {
  set_time_limit(120s)
  var session =
    session_of("woad.scales.steadily.draw-0-3434s434s4s434s4.draw-2700-6868p068p0p068p0")
  while session.is_running() {
    session.advance()
    [inner, outer] = session.sheet.serpents.map(it => it.skins.all.size) else continue
    expect printed(session.sheet)
      == skins_of(1, 1, 40) + skins_of(2, 1, outer) + skins_of(1, 41, inner)
  }

  expect session.sheet.serpents.map(it => it.skins.all.size) == [50, 38]
}

test "a loop that's drawn round two nested serpents is under the inner one's whole print" {
  set_time_limit(120s)
  var session = session_of(
    "woad.scales.steadily.draw-0-3434s434s4s434s4.draw-0-4m4mqi4mqiqi4mqi.draw-2300-6868p068p0p068p0"
  )
  while session.is_running() { session.advance() }
  expect session.sheet.serpents.map(it => it.skins.all.size) == [50, 45, 38]
  expect printed(session.sheet)
    == skins_of(1, 1, 34) + skins_of(3, 1, 38) + skins_of(1, 35, 50) + skins_of(2, 1, 45)
}

test "a large loop inside a thin serpent that has swelled out to its pins is printed above it" {
  set_time_limit(120s)
  var session = session_of(
    "verdigris.scales.steadily.draw-0-e234h634h6e2s4e2s4h6h6h6h6s4e2s4e2h634h634e2e2e2.pin-0-fk42.pin-0-r6fk.pin-0-fkr6.pin-0-42fk.draw-1154-fk5kpkfkfkpk5kfk"
  )
  while session.is_running() { session.advance() }
  expect printed(session.sheet) == skins_of(1, 1, 32) + skins_of(2, 1, 29)
}

// For each skin, the serpents whose bodies were seen to go round it when it was shed.
type Sightings = Map<(Int, Int), List<Int>>

fn note_new_skins(edit seen: Sightings, sheet: Sheet) {
  for i, serpent in sheet.serpents {
    skin = serpent.skins.latest()
    if seen.has((i + 1, skin.number)) { continue }
    var outers = List<Int>()
    for j, body in living_bodies(sheet) {
      if j != i and skin.outline.all(at => encloses(body, at)) { outers.push(j + 1) }
    }

    seen[(i + 1, skin.number)] = outers
  }
}

fn expect_rightly_stacked(sheet: Sheet, seen: Sightings) {
  order = printed(sheet)
  for i, serpent in sheet.serpents {
    expect order.filter(it => it.0 == i + 1) == skins_of(i + 1, 1, serpent.skins.all.size)
  }

  for height, skin in order {
    outers = seen.get(skin) else panic("that skin was never shed")
    expect not order[height..].any(above => outers.has(above.0))

    // It's above a narrower serpent's skin only if the print of one of those reaches as high.
    width = sheet.serpents[skin.0 - 1].width
    if order[..height].find_last_where(it => sheet.serpents[it.0 - 1].width < width) is some(at) {
      expect order[at..height].any(it => outers.has(it.0))
    }
  }
}

// A round loop near the middle, or a thin star that's pinned in each arm, and so swells.
fn draw_at_random(edit sheet: Sheet, edit rng: random.Rng) {
  center = sheet_middle + polar(F64(rng.below(25)), tau * rng.float())
  radius = F64(rng.between(30, 200))
  is_star = sheet.serpents.is_empty() and rng.below(2) == 0
  corners = List.filled_by(8, i => {
    reach = if not is_star { radius } else if i % 2 == 0 { 300.0 } else { 45.0 }
    center + polar(reach, tau * F64(i) / 8.0)
  })

  if rng.below(3) == 0 {
    sheet.draw(Stroke { line: corners[..2].map(Spot.nearest), symmetry: :fold4 }, :often)
  } else {
    draw_line(edit sheet, corners, :often)
  }

  if is_star {
    for i in 0..4 { sheet.add_pin(center + polar(200.0, tau * F64(i) / 4.0)) }
  }
}

test "each skin is above the serpents that went round it, and otherwise the widest is underneath" {
  set_time_limit(120s)
  var rng = random.new(each(0..24)), sheet = Sheet(), seen: Sightings = Map()
  for _ in 0..6 {
    draw_at_random(edit sheet, edit rng)
    note_new_skins(edit seen, sheet)
    for _ in 0..rng.below(250) {
      sheet.tick()
      note_new_skins(edit seen, sheet)
    }

    expect_rightly_stacked(sheet, seen)
  }
}
