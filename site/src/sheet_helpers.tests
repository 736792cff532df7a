// Ways to get a whole sheet in a test, and slow, plain answers to questions about one.
import ./design { read_design }
import ./geometry { Point, distance, nearest_on_edge, neighbors }
import ./helpers { distance_to, encloses }
import ./session { Session }
import ./sheet { Sheet }

pub fn session_of(link: Str) -> Session {
  design = read_design(link) else panic("the link should be readable")
  Session(design.cues, design.spacing)
}

// There's one for each serpent, which is empty if it's tiny.
pub fn living_bodies(sheet: Sheet) -> List<List<Point>> {
  sheet.serpents.map(it => if it.phase == :tiny { [] } else { it.body.beads })
}

// Whether every pin is on the same side of every body as it was. One that was exactly on a body was
// on neither side.
pub fn has_no_slipped_pin(before: Sheet, after: Sheet) -> Bool {
  every i, serpent in before.serpents {
    every pin in before.pins {
      encloses(serpent.body.beads, pin) == encloses(after.serpents[i].body.beads, pin)
        or serpent.phase == :tiny
        or distance_to(serpent.body.beads, pin) < 1e-9
    }
  }
}

// Whether each serpent is either tiny, or held taut round at least two pins.
pub fn is_rightly_at_rest(sheet: Sheet) -> Bool {
  every i, serpent in sheet.serpents {
    match serpent.phase {
      :tightening => false
      :tiny => true
      :held => sheet.pins.count(pin => encloses(serpent.body.beads, pin)) >= 2
        and not has_slack(sheet, i)
        and not has_loose_corner(sheet, i)
    }
  }
}

// Whether a body has a visible bend that is far from every pin and every other body.
fn has_slack(sheet: Sheet, index: Int) -> Bool {
  beads = sheet.serpents[index].body.beads
  others = living_bodies(sheet)
  any i in 0..beads.size {
    run = List.filled_by(13, k => beads[(i + k) % beads.size])
    is_bent = distance(run[6], nearest_on_edge(run[0], run[12], run[6])) > 1.0
    is_bent
      and not run.any(at => sheet.pins.any(pin => distance(pin, at) < 45.0))
      and not any j, other in others { j != index and distance_to(other, run[6]) < 70.0 }
  }
}

// Whether a body turns by over 3° at a bead, with no pin or body close by on the inside of the
// turn. Something on the outside can't be what holds it.
fn has_loose_corner(sheet: Sheet, index: Int) -> Bool {
  beads = sheet.serpents[index].body.beads
  any i, at in beads {
    (before, after) = neighbors(beads, i)
    turn = (at - before).cross(after - at).atan2((at - before).dot(after - at))
    inward = (nearest_on_edge(before, after, at) - at).normalize_or_zero()
    turn.abs().to_degrees() > 3.0
      and not props(sheet, index, i)
        .any(it => distance(it, at) < 18.0 and (it - at).dot(inward) > 0.0)
  }
}

// What a bead might rest on: the pins, the far parts of its own body, and the nearest point of each
// other body.
fn props(sheet: Sheet, index: Int, bead: Int) -> List<Point> {
  own = sheet.serpents[index].body.beads
  var found =
    sheet.pins + List.filled_by(max(own.size - 13, 0), k => own[(bead + 7 + k) % own.size])
  for j, other in living_bodies(sheet) {
    nearest = List
      .filled_by(other.size, k => nearest_on_edge(other[k], other[(k + 1) % other.size], own[bead]))
      .min_by(it => distance(it, own[bead]).ordered_bits())
    if j != index and nearest is some(it) { found.push(it) }
  }

  found
}
