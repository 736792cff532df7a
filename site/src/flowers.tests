// Every copy of a symmetric stroke fares alike.
import test_tabs { css, open_tab }
import ./design { read_design }
import ./geometry { area }
import ./helpers { spots }
import ./page_helpers { drawing_of, has_areas, open_drafting, tap_each }
import ./session { Session }
import ./sheet { Sheet }
import ./symmetry { Stroke, Symmetry }

fn hatched(stroke: Stroke) -> Sheet {
  var session = Session([], :steadily)
  _ = session.make(:draw(stroke))
  session.sheet
}

fn tapped(symmetry: Symmetry, corners: [(Int, Int)]) -> Sheet {
  hatched(Stroke { line: spots(corners), symmetry })
}

fn linked(cue: Str) -> Sheet {
  design = read_design("verdigris.scales.steadily.{cue}") else panic("the link should be readable")
  Session(design.cues, design.spacing).sheet
}

fn petal(width: Int) -> List<(Int, Int)> {
  [(500, 500), (500 + width, 250), (500, 75), (500 - width, 250), (500, 500)]
}

// They're in cm², the largest first.
fn areas_of(sheet: Sheet) -> List<F64> { sheet.serpents.map(it => area(it.body.beads) / 100.0) }

fn are_about(areas: [F64], expected: [F64]) -> Bool {
  areas.size == expected.size and every i, size in expected { areas[i].is_near(size, size * 0.02) }
}

test "six petals from the middle are six serpents, shaded alike, and so is their link"
    with test_tabs {
  set_time_limit(120s)
  tab = open_drafting()
  tab.click("Snap")
  tab.type("Symmetry", "6-fold")
  tap_each(tab, petal(75))
  tab.click("Hatch")
  expect has_areas(tab, List.filled(6, 319.0))
  shades =
    List.filled_by(6, i => tab.attribute(css(".impression:nth-of-type({i + 1}) .skin"), "fill"))
  expect shades == List.filled(6, some("rgb(18 63 77)"))
  other = open_tab("/#verdigris.scales.steadily.fold6-0-fkfkhv7qfk2bd97qfkfk", browser: "friend")
  expect drawing_of(other) == drawing_of(tab)
}

test "three wide petals hatch apart, and so do five" {
  symmetry = each(Symmetry.fold3, Symmetry.fold5)
  expect are_about(areas_of(tapped(symmetry, petal(100))), List.filled(symmetry.copies, 425.0))
}

test "twelve petals that are 7° apart are all parted or all joined" {
  areas = areas_of(tapped(:fold12, petal(50)))
  expect are_about(areas, List.filled(12, 212.0)) or are_about(areas, [2550.0])
}

test "nine copies that nearly touch are all parted, or joined in a ring" {
  areas = areas_of(tapped(:fold9, [(400, 375), (525, 125), (650, 275), (500, 275), (400, 375)]))
  expect are_about(areas, List.filled(9, 175.0))
    or (areas.size == 2 and are_about([areas[0] - areas[1]], [9.0 * 175.0]))
}

test "a box of 7 cm² hatches in all twelve copies or in none" {
  expect linked("fold12-0-er34gd34gd3ier3ier34").serpents.size is 0 | 12
}

test "a ring of five blades is broken at every neck or at none" {
  areas = areas_of(linked("fold5-0-a9r87fdnoo6dh15r"))
  expect are_about(areas, [906.0] + List.filled(5, 204.0))
    or are_about(areas, [2799.0, 1779.0, 906.0])
}

test "the small loops of a 4-fold stroke come in fours of one size" {
  areas = areas_of(tapped(:fold4, [(600, 75), (350, 325), (675, 375)]))
  expect are_about(areas[..1], [902.0])
  for four in areas[1..].chunks(4) { expect are_about(four, List.filled(4, four[0])) }
}

test "twelve petals that overlap hatch their outline, and twelve overlaps that are reversed" {
  sheet = tapped(:fold12, petal(100))
  expect are_about(areas_of(sheet), [3953.0] + List.filled(12, 96.0))
  expect sheet.serpents.map(it => it.is_reversed) == [false] + List.filled(12, true)
}
