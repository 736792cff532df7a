import math { tau }
import test_tabs
import ./geometry { Point, point, polar }
import ./helpers { box, closed_box, spots }
import ./page_helpers { count, draw, open_with, square }
import ./spot { Spot }

const left_out = "That went round so often that some turns were left out."

fn remarks_after(edit session: Session, stroke: Stroke) -> List<Text> {
  hatched = session.make(:draw(stroke))
  after_stroke(stroke, hatched, session.sheet)
}

fn remarks_on(line: [Point]) -> List<Text> {
  var session = Session([], :steadily)
  remarks_after(edit session, Stroke { line: line.map(Spot.nearest) })
}

test "a spiral of ten turns hatches eight, and the rest are remarked on" {
  spiral = List.filled_by(1201, i => {
    point(500.0, 500.0) + polar(450.0 - 350.0 * F64(i) / 1200.0, tau * F64(i) / 120.0)
  })

  expect remarks_on(spiral) == ["Your stroke was split into 8 serpents.", left_out]
}

test "eight turns lose nothing, and a ninth that's a slip of the hand goes in silence" {
  squares = List.filled_by(8, i => box(100 + 25 * i, 100 + 25 * i, 900 - 25 * i, 900 - 25 * i))
  stroke = (squares + [box(490, 490, 510, 510)]).flat_map(it => it + [it[0]])
  expect remarks_on(stroke) == ["Your stroke was split into 8 serpents."]
}

test "the page remarks on retracings past the third" with test_tabs {
  set_time_limit(120s)
  times = each(3, 4, 5)
  tab = open_with(List.filled(times, square(200, 800)).flat_map(it => it))
  expect count(tab, ".serpent") == 3 and tab.is_visible(left_out) == (times > 3)
}

test "a stroke on a serpent is too close, and a speck is still too small" with test_tabs {
  set_time_limit(120s)
  too_small = "That loop was too small or thin to hatch. Try a rounder one."
  tab = test_tabs.open_tab("/")
  tab.click("Pause")
  for _ in 0..2 { draw(tab, square(200, 800)) }
  expect tab.is_visible("That stroke was too close to a serpent to hatch. Leave more room.")
  expect count(tab, ".serpent") == 1 and not tab.is_visible(too_small)
  draw(tab, square(490, 510))
  expect tab.is_visible(too_small)
}

test "a symmetric stroke is told why it hatched nothing, and never that some loops were left out" {
  var session = Session([], :steadily)
  for top in [60, 160, 260] {
    stroke = Stroke { line: spots(closed_box(470, top, 530, top + 60)), symmetry: :fold12 }
    expect remarks_after(edit session, stroke) == ["Your stroke was split into 12 serpents."]
  }

  taken = Stroke { line: spots(closed_box(470, 60, 530, 120)), symmetry: :fold12 }
  expect remarks_after(edit session, taken)
    == ["That stroke was too close to a serpent to hatch. Leave more room."]
  line = spots(closed_box(480, 380, 520, 420))
  expect remarks_after(edit session, Stroke { line, symmetry: :fold6 })
    == ["That would make 6 serpents, and the sheet has room for only 4, so none hatched."]
  expect session.cues.size == 3
  expect remarks_after(edit session, Stroke { line, symmetry: :fold4 })
    == ["Your stroke was split into 4 serpents."]
}

test "copies that lie on one another are retracings" {
  var session = Session([], :steadily)
  stroke = Stroke { line: spots(closed_box(200, 200, 800, 800)), symmetry: :fold4 }
  expect remarks_after(edit session, stroke) == ["Your stroke was split into 3 serpents.", left_out]
}
