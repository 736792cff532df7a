import math { tau }
import random
import ./geometry { area, bend_radius, point }
import ./helpers { are_simple_and_apart, box, circle, encloses }
import ./pens { body_gap, pin_gap }
import ./sheet_helpers { has_no_slipped_pin, is_rightly_at_rest }

// Draws a plain stroke whose points needn't be whole millimeters.
pub fn draw_line(edit sheet: Sheet, line: [Point], spacing: Spacing) {
  sheet.hatch(untangle([line], sheet.bodies()), :off, spacing)
}

fn sheet_with(strokes: [List<Point>], pins: [Point] = []) -> Sheet {
  var sheet = Sheet()
  for stroke in strokes { draw_line(edit sheet, stroke, :steadily) }
  for pin in pins { sheet.add_pin(pin) }
  sheet
}

fn Sheet.run_to_rest(edit self) {
  for _ in 0..8000 {
    if not @is_moving() { return }
    @tick()
  }

  panic("the sheet should have come to rest")
}

fn Sheet.phases(self) -> List<serpent.Phase> { @serpents.map(it => it.phase) }

test "a free serpent sheds bands of equal area, and stops when it's tiny" {
  var sheet = sheet_with([box(300, 300, 700, 700)])
  sheet.run_to_rest()
  [only] = sheet.serpents else panic("there should be one serpent")
  expect only.phase == :tiny and 60.0 < only.length() <= 80.0

  // It's 400 across, so it sheds every 400 × 16 / 60π = 34 ticks, and loses 60π in each tick.
  expect only.interval == 34 and only.skins.all.size == 25
  for i in 1..only.skins.all.size {
    band = area(only.skins.all[i - 1].outline) - area(only.skins.all[i].outline)
    expect band.is_near(34.0 * 30.0 * tau, 130.0)
  }
}

test "shedding often gives a skin for each 9 mm of width, and seldom one for each 28" {
  (spacing, interval, skins) = each((Spacing.often, 19, 45), (Spacing.seldom, 59, 15))
  var sheet = Sheet()
  draw_line(edit sheet, box(300, 300, 700, 700), spacing)
  sheet.run_to_rest()
  expect sheet.serpents[0].interval == interval and sheet.serpents[0].skins.all.size == skins
}

// The area between each skin and the next, as a share of what curve shortening takes in that time.
fn bands_of(serpent: Serpent) -> List<F64> {
  areas = serpent.skins.all.map(skin => area(skin.outline))
  List.filled_by(
    areas.size - 1,
    i => (areas[i] - areas[i + 1]) / (F64(serpent.interval) * 30.0 * tau),
  )
}

// Whether none of its bends has a radius under a centimeter.
fn is_blunt(outline: [Point]) -> Bool {
  every i, at in outline {
    bend_radius(at, outline[(i + 1) % outline.size], outline[(i + 2) % outline.size]) >= 10.0
  }
}

fn comb(tooth: Int) -> List<Point> {
  teeth = List.filled_by(8, i => 300 + 2 * tooth * i).flat_map(left => helpers.polygon([
    (left, 300),
    (left + tooth, 300),
    (left + tooth, 500),
    (left + 2 * tooth, 500),
  ]))
  teeth + helpers.polygon([(300 + 16 * tooth, 700), (300, 700)])
}

test "a star's and a comb's first bands are thin, since their points can't go fast enough" {
  star = helpers.polygon([(500, 100), (735, 824), (120, 376), (880, 376), (265, 824)])
  for (stroke, thin) in [(star, [0.59, 1.0]), (comb(15), [0.67, 0.68])] {
    var sheet = sheet_with([stroke])
    sheet.run_to_rest()
    expect every i, band in bands_of(sheet.serpents[0]) { band.is_near(thin.get(i) else 1.0, 0.02) }
  }
}

test "whatever its shape, a free serpent's bands are equal once its sharp bends have gone" {
  set_time_limit(120s)
  seed = each(0..24)
  var rng = random.new(seed), sheet = Sheet()
  largest = untangle([List.filled_by(3 + seed % 12, _ => random_point(edit rng))], [])[0]
  draw_line(edit sheet, largest, Spacing.all[seed % 3])
  sheet.run_to_rest()
  skins = sheet.serpents[0].skins.all
  var judged = 0
  for i, band in bands_of(sheet.serpents[0]) {
    if not (is_blunt(skins[i].outline) and is_blunt(skins[i + 1].outline)) { continue }
    expect band.is_near(1.0, 0.03)
    judged += 1
  }

  expect judged > 0
}

const triangle = [point(350.0, 400.0), point(650.0, 400.0), point(350.0, 800.0)]

// A band round pins is as long as its spans, plus one turn at the pins' gap. The body is a polygon
// whose edges rest on that circle, so its corners may stand up to 1.3 farther out.
fn is_taut(held: Serpent, spans: F64) -> Bool {
  spans + tau * pin_gap <= held.length() <= spans + tau * (pin_gap + 1.3)
}

test "pins hold a serpent as tight as a rubber band, until they're pulled" {
  var sheet = sheet_with([box(200, 200, 800, 900)], triangle)
  sheet.run_to_rest()
  expect sheet.phases() == [:held]
  expect is_taut(sheet.serpents[0], 300.0 + 400.0 + 500.0)

  sheet.pull_pin(triangle[2])
  sheet.run_to_rest()
  expect sheet.phases() == [:held]
  expect is_taut(sheet.serpents[0], 600.0)

  // One pin isn't enough to hold it.
  sheet.pull_pin(triangle[1])
  sheet.run_to_rest()
  expect sheet.phases() == [:tiny] and encloses(sheet.serpents[0].body.beads, triangle[0])
}

test "a held serpent follows a pin that's moved in, and loses one that's lifted over its body" {
  var sheet = sheet_with([box(200, 200, 800, 900)], triangle)
  sheet.run_to_rest()
  sheet.move_pin(triangle[2], point(350.0, 625.0))
  expect sheet.phases() == [:tightening]
  sheet.run_to_rest()
  expect sheet.phases() == [:held] and is_taut(sheet.serpents[0], 300.0 + 225.0 + 375.0)

  sheet.move_pin(point(350.0, 625.0), triangle[2])
  sheet.run_to_rest()
  expect sheet.phases() == [:held] and is_taut(sheet.serpents[0], 600.0)
  expect sheet.pins == triangle
}

test "a move from an empty place, or to one that's taken, changes nothing" {
  var sheet = sheet_with([box(450, 450, 550, 550)], box(470, 470, 530, 530))
  sheet.run_to_rest()
  before = copy sheet
  sheet.move_pin(point(100.0, 100.0), point(200.0, 200.0))
  for to in before.pins { sheet.move_pin(before.pins[0], to) }
  expect sheet == before and sheet.phases() == [:held]
}

test "a snagged serpent pulls harder, but sheds after the same number of ticks" {
  var sheet = sheet_with([box(200, 200, 800, 900)], triangle)
  var shed_at = List<Int>()
  while sheet.is_moving() {
    skins = sheet.serpents[0].skins.all.size
    sheet.tick()
    if sheet.serpents[0].skins.all.size > skins { shed_at.push(sheet.serpents[0].age) }
  }

  // It's 648 across, so its interval is 55. At a free serpent's rate it would take 1,840 ticks to
  // lose the area outside its pins, and it hardly takes longer.
  expect shed_at == List.filled_by(shed_at.size, i => 55 * (i + 1))
  expect 1800 < sheet.serpents[0].age < 2100
}

test "a serpent with a pin close inside each corner doesn't swell to make room for them" {
  inset = each(2, 4, 6, 10, 14)
  var sheet =
    sheet_with([box(450, 450, 550, 550)], box(450 + inset, 450 + inset, 550 - inset, 550 - inset))
  while sheet.is_moving() {
    length = sheet.serpents[0].length()
    sheet.tick()
    expect sheet.serpents[0].length() <= length
  }

  expect sheet.phases() == [:held]
  expect sheet.serpents[0].length() <= 4.0 * F64(100 - 2 * inset) + tau * (pin_gap + 1.3)
}

test "a pin in a bay snags the body from outside" {
  horseshoe = helpers.polygon([
    (200, 200), (400, 200), (400, 600), (600, 600), (600, 200), (800, 200), (800, 800), (200, 800),
  ])
  var sheet =
    sheet_with([horseshoe], [point(300.0, 250.0), point(700.0, 250.0), point(500.0, 550.0)])
  sheet.run_to_rest()
  expect sheet.phases() == [:held] and not encloses(sheet.serpents[0].body.beads, sheet.pins[2])

  // It goes down and up the V twice, which is 4 × 360.6 and a little for the bends.
  expect 1442.0 < sheet.serpents[0].length() < 1600.0
}

test "pins that pinch a thin serpent from outside don't hold it" {
  pins =
    helpers.polygon([(305, 492), (305, 507), (each(590, 594, 597), each(492, 494)), (594, 507)])
  var sheet = sheet_with([box(300, 495, 600, 505)], pins)
  sheet.run_to_rest()
  expect sheet.phases() == [:tiny]
}

test "a sliver whose tip is squeezed to a point beside a pin isn't held by it" {
  sliver = helpers.polygon([(287, 773), (468, 289), (473, 288), (292, 772)])
  pins = helpers.polygon([(330, 672), (457, 312), (468, 292), (395, 476), (303, 747), (441, 348)])
  var sheet = sheet_with([sliver], pins)
  sheet.run_to_rest()
  expect is_rightly_at_rest(sheet)
}

fn nudge(edit rng: random.Rng) -> Point { point(F64(rng.between(-8, 8)), F64(rng.between(-8, 8))) }

test "wherever pins are put by the tips of a sliver, it ends up tiny or taut round two of them" {
  set_time_limit(120s)
  var rng = random.new(each(0..600))
  (from, across) = (point(400.0, 400.0), geometry.polar(7.0, tau * rng.float()))
  to = from + geometry.polar(150.0, tau * rng.float())
  var sheet = sheet_with([[from, to, to + across, from + across]])
  for part in [0.0, 0.1, 0.2, 0.8, 0.9, 1.0] { sheet.add_pin(from.mix(to, part) + nudge(edit rng)) }
  sheet.run_to_rest()
  expect is_rightly_at_rest(sheet)
}

test "however many pins crowd a sliver from outside, it gets past them all and ends up tiny" {
  set_time_limit(120s)
  var rng = random.new(each(0..400))
  (from, heading) = (point(400.0, 400.0), tau * rng.float())
  (to, across) = (from + geometry.polar(150.0, heading), geometry.polar(7.0, heading + 1.0))
  var sheet = sheet_with([[from, to, to + across, from + across]])
  beads = copy sheet.serpents[0].body.beads
  for _ in 0..50 {
    pin = beads[rng.below(beads.size)] + nudge(edit rng) * rng.float()

    // One that's right on the line may end up inside.
    if not encloses(beads, pin) and helpers.distance_to(beads, pin) > 1e-9 { sheet.add_pin(pin) }
  }

  start = copy sheet
  sheet.run_to_rest()
  expect sheet.phases() == [:tiny] and has_no_slipped_pin(start, sheet)
}

test "nested serpents on the same pins end up side by side" {
  var sheet = sheet_with([box(300, 300, 750, 850), box(200, 200, 850, 950)], triangle)
  sheet.run_to_rest()
  expect sheet.phases() == [:held, :held]
  expect (sheet.serpents[1].length() - sheet.serpents[0].length()).is_near(tau * body_gap, 8.0)
}

// The stroke goes round the same line again and again, in whole millimeters as a person's does.
fn retraced(ring: [Point], turns: Int) -> List<Point> {
  List.filled(turns, copy ring).flat_map(it => it).map(at => point(at.x.round(), at.y.round()))
}

test "a circle that's drawn three times round ends as three tiny serpents" {
  set_time_limit(120s)
  var sheet = sheet_with([retraced(circle(500.0, 500.0, 64.0), 3)])
  for _ in 0..200 { sheet.tick() }
  expect sheet.phases() == [:tiny, :tiny, :tiny]
}

test "with no pins, serpents that hatch side by side are all tiny about when the theory says" {
  set_time_limit(120s)
  var rng = random.new(each(0..12))
  (radius, depth, lobes) = (55.0 + 20.0 * rng.float(), 0.1 * rng.float(), F64(rng.below(4)))
  ring = List.filled_by(60, i => {
    angle = tau * F64(i) / 60.0
    point(500.0, 500.0) + geometry.polar(radius * (1.0 + depth * (lobes * angle).cos()), angle)
  })

  // Each has to wait for the one inside it to draw away, which is given 20 ticks.
  var sheet = sheet_with([retraced(ring, 3)])
  for _ in 0..(area(ring) / (30.0 * tau)).to_int_clamped(0, 1000) + 40 { sheet.tick() }
  expect sheet.phases() == [:tiny, :tiny, :tiny]
}

test "pulling a pin lets go of every serpent that it held, even through another" {
  var sheet = sheet_with([box(300, 300, 750, 850), box(200, 200, 850, 950)], triangle)
  sheet.run_to_rest()
  sheet.pull_pin(triangle[2])
  expect sheet.phases() == [:tightening, :tightening]
  sheet.run_to_rest()
  expect is_taut(sheet.serpents[0], 600.0) and is_taut(sheet.serpents[1], 600.0 + tau * body_gap)
}

test "serpents that lean on each other wait for the rest, but one on its own pins doesn't" {
  pins = helpers.polygon([(100, 100), (200, 100), (100, 300), (200, 300)])
  strokes = [
    box(70, 270, 230, 330),
    box(70, 70, 230, 130),
    box(50, 50, 250, 150),
    box(400, 400, 900, 900),
  ]
  var sheet = sheet_with(strokes, pins)
  for _ in 0..500 { sheet.tick() }
  expect sheet.serpents.map(it => it.is_still()) == [true, true, true, false]
  expect sheet.phases() == [:held, :tightening, :tightening, :tightening]
  sheet.run_to_rest()
  expect sheet.phases() == [:held, :held, :held, :tiny]
}

test "a serpent that has stopped is in nobody's way if it's tiny" {
  var sheet = sheet_with([circle(500.0, 500.0, 200.0), circle(560.0, 500.0, 60.0)])
  sheet.run_to_rest()
  expect sheet.phases() == [:tiny, :tiny]
}

test "a sheet takes only so many serpents and pins" {
  var sheet = Sheet()
  for i in 0..64 {
    (x, y) = (60 + 110 * (i % 8), 60 + 110 * (i / 8))
    draw_line(edit sheet, box(x, y, x + 60, y + 60), :often)
    sheet.add_pin(point(F64(x), F64(y)))
  }

  expect sheet.serpents.size == 40 and sheet.pins.size == 60
}

fn random_point(edit rng: random.Rng) -> Point {
  point(F64(rng.between(20, 980)), F64(rng.between(20, 980)))
}

fn Sheet.pins_inside(self) -> List<List<Bool>> {
  @serpents.map(it => @pins.map(pin => encloses(it.body.beads, pin)))
}

test "whatever is scribbled and pinned, nothing crosses, no pin slips, and all comes to rest" {
  set_time_limit(120s)

  // Seeds 5 and 130 once wedged a tip, 39 has a pin on a body, and 65 and 80 once made a kink.
  seed = each(0, 1, 2, 3, 4, 5, 6, 7, 9, 10, 11, 39, 65, 80, 130)
  var rng = random.new(seed)
  strokes =
    List.filled_by(1 + seed % 3, _ => List.filled_by(4 + seed % 11, _ => random_point(edit rng)))
  var sheet = sheet_with(strokes, List.filled_by(seed % 4 * 9, _ => random_point(edit rng)))

  // A pin that's exactly on a body is on neither side, so the sides are taken after one tick.
  sheet.tick()
  inside = sheet.pins_inside()
  for tick in 0..8000 {
    if not sheet.is_moving() { break }
    sheet.tick()
    if tick < 50 or tick % 10 == 0 { expect are_simple_and_apart(sheet.bodies()) }
  }

  expect is_rightly_at_rest(sheet) and sheet.pins_inside() == inside
}
