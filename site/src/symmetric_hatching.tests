// What a symmetric stroke hatches: all of its copies or none, each faring alike and shaded alike.
import math { tau }
import random
import test_tabs { open_tab }
import ./geometry { Point, area, polar, sheet_middle }
import ./helpers {
  are_simple_and_apart, box, closed_box, distance_to, encloses, has_areas, next_copy, spots,
}
import ./page_helpers { drawing_of, first_shade, first_skins, open_drafting, tap_each }
import ./session { Session }
import ./sheet { Sheet }
import ./sheet_helpers { living_bodies, session_of }
import ./spot { Spot }
import ./symmetry { Stroke, Symmetry, true_place }

fn Sheet.add(edit self, symmetry: Symmetry, corners: [(Int, Int)]) {
  @draw(Stroke { line: spots(corners), symmetry }, :steadily)
}

fn hatched(stroke: Stroke) -> Sheet {
  var sheet = Sheet()
  sheet.draw(stroke, :steadily)
  sheet
}

fn tapped(symmetry: Symmetry, corners: [(Int, Int)]) -> Sheet {
  hatched(Stroke { line: spots(corners), symmetry })
}

fn linked(cue: Str) -> Sheet { session_of("verdigris.scales.steadily.{cue}").sheet }

fn petal(width: Int) -> List<(Int, Int)> {
  [(500, 500), (500 + width, 250), (500, 75), (500 - width, 250), (500, 500)]
}

fn reversals(sheet: Sheet) -> List<Bool> { sheet.serpents.map(it => it.is_reversed) }

test "six petals from the middle are six serpents, shaded alike, and so is their link"
    with test_tabs {
  set_time_limit(120s)
  tab = open_drafting()
  tab.click("Snap")
  tab.type("Symmetry", "6-fold")
  tap_each(tab, petal(75))
  tab.click("Hatch")
  expect has_areas(first_skins(tab), List.filled(6, 319.0))
  shades = List.filled_by(6, i => first_shade(tab, i + 1))
  expect shades == List.filled(6, some("rgb(18 63 77)"))
  other = open_tab("/#verdigris.scales.steadily.fold6-0-fkfkhv7qfk2bd97qfkfk", browser: "friend")
  expect drawing_of(other) == drawing_of(tab)
}

test "three wide petals hatch apart, and so do five" {
  symmetry = each(Symmetry.fold3, Symmetry.fold5)
  expect has_areas(living_bodies(tapped(symmetry, petal(100))), List.filled(symmetry.copies, 425.0))
}

test "twelve petals that are 7° apart are all parted or all joined" {
  bodies = living_bodies(tapped(:fold12, petal(50)))
  expect has_areas(bodies, List.filled(12, 212.0)) or has_areas(bodies, [2550.0])
}

test "nine copies that nearly touch are all parted, or joined in a ring" {
  bodies =
    living_bodies(tapped(:fold9, [(400, 375), (525, 125), (650, 275), (500, 275), (400, 375)]))
  ring = 9.0 * 17_500.0
  expect has_areas(bodies, List.filled(9, 175.0))
    or (bodies.size == 2 and (area(bodies[0]) - area(bodies[1])).is_near(ring, 0.02 * ring))
}

test "a box of 7 cm² hatches in all twelve copies or in none" {
  expect linked("fold12-0-er34gd34gd3ier3ier34").serpents.size is 0 | 12
}

test "a ring of five blades is broken at every neck or at none" {
  bodies = living_bodies(linked("fold5-0-a9r87fdnoo6dh15r"))
  expect has_areas(bodies, [906.0] + List.filled(5, 204.0))
    or has_areas(bodies, [2799.0, 1779.0, 906.0])
}

test "the small loops of a 4-fold stroke come in fours of one size" {
  bodies = living_bodies(tapped(:fold4, [(600, 75), (350, 325), (675, 375)]))
  expect has_areas(bodies[..1], [902.0])
  for four in bodies[1..].chunks(4) {
    expect has_areas(four, List.filled(4, area(four[0]) / 100.0))
  }
}

test "twelve petals that overlap hatch their outline, and twelve overlaps that are reversed" {
  sheet = tapped(:fold12, petal(100))
  expect has_areas(living_bodies(sheet), [3953.0] + List.filled(12, 96.0))
  expect reversals(sheet) == [false] + List.filled(12, true)
}

const diamond: List<(Int, Int)> = [(250, 500), (425, 325), (600, 500), (425, 675), (250, 500)]

test "copies that overlap hatch their outline, and their overlap with its shading reversed" {
  sheet = tapped(:mirror, if each(true, false) { diamond } else { diamond.reversed() })
  expect has_areas(living_bodies(sheet), [1025.0, 200.0]) and reversals(sheet) == [false, true]
}

test "copies are shaded as their first is, and plain strokes go on taking turns" {
  var sheet = Sheet()
  sheet.add(:off, closed_box(50, 50, 150, 150))
  sheet.add(:mirror, closed_box(300, 100, 420, 200))
  sheet.add(:mirror, diamond)
  sheet.add(:off, closed_box(50, 850, 150, 950))
  sheet.add(:off, closed_box(850, 850, 950, 950))
  expect reversals(sheet) == [false, true, true, true, false, true, false]
}

test "only the stroke's own loops reverse its shading, once each" {
  var sheet = Sheet()
  sheet.add(:off, closed_box(30, 30, 970, 970))

  // Three boxes that all cover the middle.
  sheet.add(:fold3, closed_box(400, 200, 600, 600))
  expect reversals(sheet) == [false, true, false, true]
}

test "a symmetric stroke hatches whole or not at all" {
  var sheet = Sheet()
  for top in [60, 160, 260] { sheet.add(:fold12, closed_box(470, top, 530, top + 60)) }
  expect sheet.serpents.size == 36
  before = copy sheet
  sheet.add(:fold6, closed_box(480, 380, 520, 420))
  expect sheet == before
  sheet.add(:fold4, closed_box(480, 380, 520, 420))
  expect sheet.serpents.size == 40
}

// Whether the first lies along the second, going by 50 of its points. Tips may differ a little.
fn lies_along(a: [Point], b: [Point]) -> Bool {
  every k in 0..50 { distance_to(b, a[k * a.size / 50]) < 10.0 }
}

fn are_alike(a: [Point], b: [Point]) -> Bool {
  area(a).is_near(area(b), max(0.05 * area(b), 100.0)) and lies_along(a, b) and lies_along(b, a)
}

// Turning or mirroring what the stroke hatches has to give the same serpents, one for one.
fn expect_even(stroke: Stroke) {
  bodies = living_bodies(hatched(stroke))
  expect are_simple_and_apart(bodies)
  var unmatched = copy bodies
  for body in bodies {
    moved = body.map(at => next_copy(stroke.symmetry, at))
    twin = unmatched.find_where(other => are_alike(moved, other))
    expect twin is not none
    if twin is some(index) { _ = unmatched.remove(index) }
  }
}

// The seeds go through the twelve symmetries in turn.
fn symmetry_for(seed: Int) -> Symmetry { Symmetry.all[1 + seed % 12] }

test "a snapped draft of a few corners hatches evenly" {
  set_time_limit(120s)
  seed = each(0..144)
  var rng = random.new(seed)
  var corners =
    List.filled_by(3 + rng.below(3), _ => (25 + 25 * rng.below(39), 25 + 25 * rng.below(39)))
  if rng.below(3) == 0 { corners[0] = (500, 500) }
  if rng.below(2) == 0 { corners.push(corners[0]) }
  expect_even(Stroke { line: spots(corners), symmetry: symmetry_for(seed) })
}

test "a freehand stroke hatches evenly" {
  set_time_limit(120s)
  seed = each(0..48)
  var rng = random.new(seed), line = List<Spot>()
  var at = sheet_middle + polar(350.0 * rng.float(), tau * rng.float())
  var heading = tau * rng.float(), bend = 0.0
  for _ in 0..150 {
    line.push(Spot.nearest(at))
    bend = 0.9 * bend + 0.2 * (rng.float() - 0.5)
    heading += bend
    at += polar(5.0, heading)
  }

  expect_even(Stroke { line, symmetry: symmetry_for(seed) })
}

test "any symmetric stroke hatches evenly" (line: List<Spot>, symmetry: Symmetry) {
  set_time_limit(120s)
  if symmetry != :off { expect_even(Stroke { line, symmetry }) }
}

test "a symmetric scribble's loops keep apart, and favor no copy" {
  set_time_limit(120s)
  seed = each(0..24)
  var rng = random.new(seed), sheet = Sheet()
  symmetry = Symmetry.all[1 + seed / 2]
  var corners = List.filled_by(3, _ => (rng.between(200, 800), rng.between(200, 800)))
  if seed % 2 == 0 { corners.push(corners[0]) }
  outlines = Stroke { line: spots(corners), symmetry }.outlines()
  sheet.add(symmetry, corners)
  bodies = living_bodies(sheet)
  expect not bodies.is_empty() and are_simple_and_apart(bodies)
  for spot in spots(List.filled_by(60, _ => (rng.between(200, 800), rng.between(200, 800)))) {
    if outlines.any(outline => distance_to(outline, spot.point()) < 20.0) { continue }
    depths = List.filled_by(symmetry.copies, k => {
      bodies.count(body => encloses(body, true_place(symmetry, k, spot)))
    })

    expect depths.min() == depths.max()
  }
}

test "a loop that's near the least area or length hatches in every copy or in none" {
  set_time_limit(120s)
  symmetry = symmetry_for(each(0..12))
  height = each(12, 25)
  counts = List.filled_by(6, i => {
    width = if height == 12 { 46 + 2 * i } else { 32 + 2 * i }
    tapped(symmetry, closed_box(531, 113, 531 + width, 113 + height)).serpents.size
  })

  expect counts.all(count => count == 0 or count == symmetry.copies)
  expect counts[0] == 0 and counts[5] == symmetry.copies
}

test "petals that meet only at the middle hatch apart, with 20° between them" {
  set_time_limit(120s)
  seed = each(0..72)
  var rng = random.new(seed)
  symmetry = symmetry_for(seed)
  width = tau / F64(symmetry.copies) - 20.5.to_radians()
  start = if symmetry == :mirror { (-79.75).to_radians() } else { tau * rng.float() }
  edge = List.filled_by(
    3,
    i => sheet_middle + polar(250.0 + 200.0 * rng.float(), start + width * F64(i) / 2.0),
  )
  line = ([sheet_middle] + edge + [sheet_middle]).map(Spot.nearest)
  size = area(line.map(spot => spot.point())) / 100.0
  expect has_areas(
    living_bodies(hatched(Stroke { line, symmetry })),
    List.filled(symmetry.copies, size),
  )
}

test "freehand petals that meet only at the middle hatch apart, though every point is rounded" {
  set_time_limit(120s)
  seed = each(0..44)
  var rng = random.new(seed)
  symmetry = Symmetry.all[2 + seed % 11]
  (start, width) = (tau * rng.float(), tau / F64(symmetry.copies) - 20.0.to_radians())
  sides = [start, start + width].map(
    angle => List.filled_by(50, i => sheet_middle + polar(4.0 * F64(i), angle))
  )
  line = (sides[0] + [sheet_middle + polar(250.0, start + width / 2.0)] + sides[1].reversed()).map(
    Spot.nearest
  )
  expect hatched(Stroke { line, symmetry }).serpents.size == symmetry.copies
}

test "a living serpent cuts only the copy that comes near it" {
  symmetry = each(Symmetry.fold3, Symmetry.fold6, Symmetry.fold7)
  stroke = Stroke { line: spots(petal(75)), symmetry }
  var session = Session([], :steadily)
  _ = session.make(:draw(Stroke { line: box(380, 200, 620, 240).map(Spot.nearest) }))
  expect session.make(:draw(stroke)) == symmetry.copies + 2
  bodies = living_bodies(session.sheet)
  expect are_simple_and_apart(bodies)
  expect living_bodies(hatched(stroke)).count(whole => bodies.has(whole)) == symmetry.copies - 1
}

test "a neck or a gap of 6 mm is kept, whichever way it runs" {
  symmetry = symmetry_for(each(0..12))
  dumbbell: List<(Int, Int)> = [
    (510, 100), (560, 100), (560, 140), (538, 140), (538, 200), (560, 200), (560, 240), (510, 240),
    (510, 200), (532, 200), (532, 140), (510, 140), (510, 100),
  ]
  expect tapped(symmetry, dumbbell).serpents.size == symmetry.copies
  pair = closed_box(510, 100, 560, 140) + closed_box(510, 146, 560, 186) + [(510, 100)]
  expect tapped(symmetry, pair).serpents.size == 2 * symmetry.copies
}

test "a bar through the middle stays whole if it's 14 mm wide" {
  expect has_areas(
    living_bodies(tapped(each(Symmetry.mirror, Symmetry.fold2), closed_box(300, 493, 500, 507))),
    [56.0],
  )
}

test "a symmetric stroke close round a serpent hatches no second loop between them" {
  var session = Session([], :steadily)
  _ = session.make(:draw(Stroke { line: spots(closed_box(300, 300, 700, 700)) }))
  _ = session.make(:draw(Stroke { line: spots([(283, 283), (717, 283)]), symmetry: :fold4 }))
  expect has_areas(living_bodies(session.sheet), [1600.0, 1884.0])
}

test "a symmetric drawing never crosses itself as it moves, and replays exactly" {
  set_time_limit(120s)
  (symmetry, width) = each((Symmetry.fold6, 75), (Symmetry.fold12, 50), (Symmetry.fold12, 100))
  var session = Session([], :seldom), ticks = 0
  _ = session.make(:draw(Stroke { line: spots(petal(width)), symmetry }))
  var replay = Session(session.cues, :seldom)
  while session.is_running() {
    if ticks < 10 or ticks % 50 == 0 { expect are_simple_and_apart(living_bodies(session.sheet)) }
    session.advance()
    replay.advance()
    ticks += 1
  }

  expect replay.sheet == session.sheet and session.sheet.serpents.all(it => it.phase == :tiny)
}
