// Slow, plain answers to questions about a whole sheet.
import ./geometry { Point, distance, nearest_on_edge }
import ./helpers { distance_to, encloses }
import ./sheet { Sheet }

// There's one for each serpent, which is empty if it's tiny.
pub fn living_bodies(sheet: Sheet) -> List<List<Point>> {
  sheet.serpents.map(it => if it.phase == :tiny { [] } else { it.body.beads })
}

// Whether every pin is on the same side of every body as it was. One that was exactly on a body was
// on neither side.
pub fn has_no_slipped_pin(before: Sheet, after: Sheet) -> Bool {
  every i, serpent in before.serpents {
    every pin in before.pins {
      encloses(serpent.body.beads, pin) == encloses(after.serpents[i].body.beads, pin)
        or serpent.phase == :tiny
        or distance_to(serpent.body.beads, pin) < 1e-9
    }
  }
}

// Whether each serpent is either tiny, or held taut round at least two pins.
pub fn is_rightly_at_rest(sheet: Sheet) -> Bool {
  every i, serpent in sheet.serpents {
    match serpent.phase {
      :tightening => false
      :tiny => true
      :held =>
        sheet.pins.count(pin => encloses(serpent.body.beads, pin)) >= 2 and not has_slack(sheet, i)
    }
  }
}

// Whether a body has a visible bend that is far from every pin and every other body.
fn has_slack(sheet: Sheet, index: Int) -> Bool {
  beads = sheet.serpents[index].body.beads
  others = living_bodies(sheet)
  any i in 0..beads.size {
    run = List.filled_by(13, k => beads[(i + k) % beads.size])
    is_bent = distance(run[6], nearest_on_edge(run[0], run[12], run[6])) > 1.0
    is_bent
      and not run.any(at => sheet.pins.any(pin => distance(pin, at) < 45.0))
      and not any j, other in others { j != index and distance_to(other, run[6]) < 70.0 }
  }
}
