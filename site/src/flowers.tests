// Every copy of a symmetric stroke fares alike.
import math { tau }
import random
import test_tabs { open_tab }
import ./geometry { Point, area, polar, sheet_middle }
import ./helpers { are_simple_and_apart, box, closed_box, distance_to, has_areas, next_copy, spots }
import ./page_helpers { drawing_of, first_shade, first_skins, open_drafting, tap_each }
import ./session { Session }
import ./sheet { Sheet }
import ./sheet_helpers { living_bodies, session_of }
import ./spot { Spot }
import ./symmetry { Stroke, Symmetry }

fn hatched(stroke: Stroke) -> Sheet {
  var session = Session([], :steadily)
  _ = session.make(:draw(stroke))
  session.sheet
}

fn tapped(symmetry: Symmetry, corners: [(Int, Int)]) -> Sheet {
  hatched(Stroke { line: spots(corners), symmetry })
}

fn linked(cue: Str) -> Sheet { session_of("verdigris.scales.steadily.{cue}").sheet }

fn petal(width: Int) -> List<(Int, Int)> {
  [(500, 500), (500 + width, 250), (500, 75), (500 - width, 250), (500, 500)]
}

test "six petals from the middle are six serpents, shaded alike, and so is their link"
    with test_tabs {
  set_time_limit(120s)
  tab = open_drafting()
  tab.click("Snap")
  tab.type("Symmetry", "6-fold")
  tap_each(tab, petal(75))
  tab.click("Hatch")
  expect has_areas(first_skins(tab), List.filled(6, 319.0))
  shades = List.filled_by(6, i => first_shade(tab, i + 1))
  expect shades == List.filled(6, some("rgb(18 63 77)"))
  other = open_tab("/#verdigris.scales.steadily.fold6-0-fkfkhv7qfk2bd97qfkfk", browser: "friend")
  expect drawing_of(other) == drawing_of(tab)
}

test "three wide petals hatch apart, and so do five" {
  symmetry = each(Symmetry.fold3, Symmetry.fold5)
  expect has_areas(living_bodies(tapped(symmetry, petal(100))), List.filled(symmetry.copies, 425.0))
}

test "twelve petals that are 7° apart are all parted or all joined" {
  bodies = living_bodies(tapped(:fold12, petal(50)))
  expect has_areas(bodies, List.filled(12, 212.0)) or has_areas(bodies, [2550.0])
}

test "nine copies that nearly touch are all parted, or joined in a ring" {
  bodies =
    living_bodies(tapped(:fold9, [(400, 375), (525, 125), (650, 275), (500, 275), (400, 375)]))
  ring = 9.0 * 17_500.0
  expect has_areas(bodies, List.filled(9, 175.0))
    or (bodies.size == 2 and (area(bodies[0]) - area(bodies[1])).is_near(ring, 0.02 * ring))
}

test "a box of 7 cm² hatches in all twelve copies or in none" {
  expect linked("fold12-0-er34gd34gd3ier3ier34").serpents.size is 0 | 12
}

test "a ring of five blades is broken at every neck or at none" {
  bodies = living_bodies(linked("fold5-0-a9r87fdnoo6dh15r"))
  expect has_areas(bodies, [906.0] + List.filled(5, 204.0))
    or has_areas(bodies, [2799.0, 1779.0, 906.0])
}

test "the small loops of a 4-fold stroke come in fours of one size" {
  bodies = living_bodies(tapped(:fold4, [(600, 75), (350, 325), (675, 375)]))
  expect has_areas(bodies[..1], [902.0])
  for four in bodies[1..].chunks(4) {
    expect has_areas(four, List.filled(4, area(four[0]) / 100.0))
  }
}

test "twelve petals that overlap hatch their outline, and twelve overlaps that are reversed" {
  sheet = tapped(:fold12, petal(100))
  expect has_areas(living_bodies(sheet), [3953.0] + List.filled(12, 96.0))
  expect sheet.serpents.map(it => it.is_reversed) == [false] + List.filled(12, true)
}

// Whether the first lies along the second, going by 50 of its points. Tips may differ a little.
fn lies_along(a: [Point], b: [Point]) -> Bool {
  every k in 0..50 { distance_to(b, a[k * a.size / 50]) < 10.0 }
}

fn are_alike(a: [Point], b: [Point]) -> Bool {
  area(a).is_near(area(b), max(0.05 * area(b), 100.0)) and lies_along(a, b) and lies_along(b, a)
}

// Turning or mirroring what the stroke hatches has to give the same serpents, one for one.
fn expect_even(stroke: Stroke) {
  bodies = living_bodies(hatched(stroke))
  expect are_simple_and_apart(bodies)
  var unmatched = copy bodies
  for body in bodies {
    moved = body.map(at => next_copy(stroke.symmetry, at))
    twin = unmatched.find_where(other => are_alike(moved, other))
    expect twin is not none
    if twin is some(index) { _ = unmatched.remove(index) }
  }
}

// The seeds go through the twelve symmetries in turn.
fn symmetry_for(seed: Int) -> Symmetry { Symmetry.all[1 + seed % 12] }

test "a snapped draft of a few corners hatches evenly" {
  set_time_limit(120s)
  seed = each(0..144)
  var rng = random.new(seed)
  var corners =
    List.filled_by(3 + rng.below(3), _ => (25 + 25 * rng.below(39), 25 + 25 * rng.below(39)))
  if rng.below(3) == 0 { corners[0] = (500, 500) }
  if rng.below(2) == 0 { corners.push(corners[0]) }
  expect_even(Stroke { line: spots(corners), symmetry: symmetry_for(seed) })
}

test "so does a freehand stroke" {
  set_time_limit(120s)
  seed = each(0..48)
  var rng = random.new(seed), line = List<Spot>()
  var at = sheet_middle + polar(350.0 * rng.float(), tau * rng.float())
  var heading = tau * rng.float(), bend = 0.0
  for _ in 0..150 {
    line.push(Spot.nearest(at))
    bend = 0.9 * bend + 0.2 * (rng.float() - 0.5)
    heading += bend
    at += polar(5.0, heading)
  }

  expect_even(Stroke { line, symmetry: symmetry_for(seed) })
}

test "so does any stroke at all" (line: List<Spot>, symmetry: Symmetry) {
  set_time_limit(120s)
  if symmetry != :off { expect_even(Stroke { line, symmetry }) }
}

test "a loop that's near the least area or length hatches in every copy or in none" {
  set_time_limit(120s)
  symmetry = symmetry_for(each(0..12))
  height = each(12, 25)
  counts = List.filled_by(6, i => {
    width = if height == 12 { 46 + 2 * i } else { 32 + 2 * i }
    tapped(symmetry, closed_box(531, 113, 531 + width, 113 + height)).serpents.size
  })

  expect counts.all(count => count == 0 or count == symmetry.copies)
  expect counts[0] == 0 and counts[5] == symmetry.copies
}

test "petals that meet only at the middle hatch apart, with 20° between them" {
  set_time_limit(120s)
  seed = each(0..72)
  var rng = random.new(seed)
  symmetry = symmetry_for(seed)
  width = tau / F64(symmetry.copies) - 20.5.to_radians()
  start = if symmetry == :mirror { (-79.75).to_radians() } else { tau * rng.float() }
  edge = List.filled_by(
    3,
    i => sheet_middle + polar(250.0 + 200.0 * rng.float(), start + width * F64(i) / 2.0),
  )
  line = ([sheet_middle] + edge + [sheet_middle]).map(Spot.nearest)
  size = area(line.map(spot => spot.point())) / 100.0
  expect has_areas(
    living_bodies(hatched(Stroke { line, symmetry })),
    List.filled(symmetry.copies, size),
  )
}

test "so do freehand petals, whose every point is rounded" {
  set_time_limit(120s)
  seed = each(0..44)
  var rng = random.new(seed)
  symmetry = Symmetry.all[2 + seed % 11]
  (start, width) = (tau * rng.float(), tau / F64(symmetry.copies) - 20.0.to_radians())
  sides = [start, start + width].map(
    angle => List.filled_by(50, i => sheet_middle + polar(4.0 * F64(i), angle))
  )
  line = (sides[0] + [sheet_middle + polar(250.0, start + width / 2.0)] + sides[1].reversed()).map(
    Spot.nearest
  )
  expect hatched(Stroke { line, symmetry }).serpents.size == symmetry.copies
}

test "a living serpent cuts only the copy that comes near it" {
  symmetry = each(Symmetry.fold3, Symmetry.fold6, Symmetry.fold7)
  stroke = Stroke { line: spots(petal(75)), symmetry }
  var session = Session([], :steadily)
  _ = session.make(:draw(Stroke { line: box(380, 200, 620, 240).map(Spot.nearest) }))
  expect session.make(:draw(stroke)) == symmetry.copies + 2
  bodies = living_bodies(session.sheet)
  expect are_simple_and_apart(bodies)
  expect living_bodies(hatched(stroke)).count(whole => bodies.has(whole)) == symmetry.copies - 1
}

test "a neck or a gap of 6 mm is kept, whichever way it runs" {
  symmetry = symmetry_for(each(0..12))
  dumbbell: List<(Int, Int)> = [
    (510, 100), (560, 100), (560, 140), (538, 140), (538, 200), (560, 200), (560, 240), (510, 240),
    (510, 200), (532, 200), (532, 140), (510, 140), (510, 100),
  ]
  expect tapped(symmetry, dumbbell).serpents.size == symmetry.copies
  pair = closed_box(510, 100, 560, 140) + closed_box(510, 146, 560, 186) + [(510, 100)]
  expect tapped(symmetry, pair).serpents.size == 2 * symmetry.copies
}

test "a bar through the middle stays whole if it's 14 mm wide" {
  expect has_areas(
    living_bodies(tapped(each(Symmetry.mirror, Symmetry.fold2), closed_box(300, 493, 500, 507))),
    [56.0],
  )
}

test "a symmetric stroke close round a serpent hatches no second loop between them" {
  var session = Session([], :steadily)
  _ = session.make(:draw(Stroke { line: spots(closed_box(300, 300, 700, 700)) }))
  _ = session.make(:draw(Stroke { line: spots([(283, 283), (717, 283)]), symmetry: :fold4 }))
  expect has_areas(living_bodies(session.sheet), [1600.0, 1884.0])
}

test "a symmetric drawing never crosses itself as it moves, and replays exactly" {
  set_time_limit(120s)
  (symmetry, width) = each((Symmetry.fold6, 75), (Symmetry.fold12, 50), (Symmetry.fold12, 100))
  var session = Session([], :seldom), ticks = 0
  _ = session.make(:draw(Stroke { line: spots(petal(width)), symmetry }))
  var replay = Session(session.cues, :seldom)
  while session.is_running() {
    if ticks < 10 or ticks % 50 == 0 { expect are_simple_and_apart(living_bodies(session.sheet)) }
    session.advance()
    replay.advance()
    ticks += 1
  }

  expect replay.sheet == session.sheet and session.sheet.serpents.all(it => it.phase == :tiny)
}
