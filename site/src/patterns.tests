import ./geometry { point }
import ./helpers { circle, distance_to, polygon }
import ./serpent
import ./sheet { Sheet, draw_line }

// The first two skins of a circle whose radius is 100.
fn two_skins() -> (Skin, Skin) {
  var sheet = Sheet()
  draw_line(edit sheet, circle(500.0, 500.0, 100.0), :seldom)
  while sheet.serpents[0].skins.all.size < 2 { sheet.tick() }
  (sheet.serpents[0].skins.all[0], sheet.serpents[0].skins.latest())
}

fn radius(at: Point) -> F64 { distance(at, point(500.0, 500.0)) }

test "the marks go all round a skin, and reach back to the one before" {
  (_, second) = two_skins()
  marks = Pattern.teeth.marks(second)
  expect marks.sum(mark => distance(mark.from, mark.to)).is_near(second.length, 2.0)
  expect marks.all(
    mark => radius(mark.from) < 95.0 and radius(mark.from + mark.back).is_near(100.0, 1.0)
  )
}

test "the shape that was drawn has no marks" {
  (first, _) = two_skins()
  expect Pattern.all.all(pattern => pattern.path(first) == "")
}

test "each pattern has its own shape" {
  mark = Mark { from: point(0.0, 0.0), to: point(10.0, 0.0), back: point(0.0, 20.0) }
  expect Pattern.scales.shape(mark) == "M0.0,0.0C0.0,25.0 10.0,25.0 10.0,0.0"
  expect Pattern.teeth.shape(mark) == "M0.0,0.0 5.0,19.0 10.0,0.0"
  expect Pattern.hachures.shape(mark) == "M3.2,0.0 5.0,18.0 6.8,0.0"
  expect Pattern.beads.shape(mark) == "M5.0,10.0m-7.2 0a7.2 7.2 0 1 0 14.4 0a7.2 7.2 0 1 0 -14.4 0"
}

// The skins of a long serpent that draws taut between two pins. Near the end it shortens so slowly
// that it lets some of its turns go by.
fn skins_between_pins(bulge: Int, spacing: serpent.Spacing) -> List<Frozen<Skin>> {
  var sheet = Sheet()
  top = [(50, 490), (500, 490 - bulge), (950, 490)]
  draw_line(edit sheet, polygon(top + [(950, 510), (500, 510 + bulge), (50, 510)]), spacing)
  for x in [65.0, 935.0] { sheet.add_pin(point(x, 500.0)) }
  while sheet.is_moving() { sheet.tick() }
  sheet.serpents[0].skins.all
}

test "the last skin of a serpent that draws taut slowly has its pattern" {
  last = skins_between_pins(30, :often).last() else panic("it should have shed")
  expect not Pattern.teeth.marks(last).is_empty()
}

test "however many turns went by, a skin is as deep as the band between it and the one before" {
  set_time_limit(120s)
  skins = skins_between_pins(each(30, 60, 100), each(serpent.Spacing.all))

  // The first band is left out, since the corners that were drawn don't move along one normal.
  expect skins.size > 2
  for i in 2..skins.size {
    deepest = skins[i].depths.map(depth => depth.abs()).max() else 0.0
    widest = skins[i].outline.map(at => distance_to(skins[i - 1].outline, at)).max() else 0.0
    expect deepest.is_near(widest, 0.1 * widest)
  }
}
