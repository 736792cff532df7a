// Threads an outline through the gates of a border on a wheel. Each bead keeps inside its own gate,
// so each edge keeps inside its own pane, and none can meet another.
import ./crossings { has_no_crossing }
import ./geometry { Point, distance, is_simple, neighbors }
import ./wheel { Gate, Wheel }

// A bead keeps this far from both cells of its gate, since another may pass on the far side.
const clearance = 0.2

// A bead on the stroke may leave it by this much, which irons out its rounding to millimeters.
const slack = 0.4

// A bead starts this far along the way from `inside`, and can slide from `low` to `high`.
data Track { inside: Point, way: Point, start: F64, low: F64, high: F64 }

fn Track.at(self, along: F64) -> Point { @inside + @way * along }

// `windings` are the stroke's, and `gaps` has how far it is from each cell.
pub fn threaded(wheel: Wheel, gates: [Gate], windings: [Int], gaps: [F64]) -> List<Point> {
  claim is_simple(result)

  tracks = gates.map(gate => track_of(wheel, gate, windings, gaps))
  var outline = tracks.map(track => track.at(track.start))
  for _ in 0..40 {
    outline = List.filled_by(outline.size, i => {
      (before, after) = neighbors(outline, i)
      eased(tracks[i], before, outline[i], after)
    })
  }

  if not has_no_crossing(outline) { panic("edges that keep to their panes can't meet") }
  outline
}

// Where the stroke doesn't pass through a gate, the border was moved there by a serpent or by
// another turn, and the bead has the whole gate.
fn track_of(wheel: Wheel, gate: Gate, windings: [Int], gaps: [F64]) -> Track {
  (inside, outside) = (wheel.position(gate.inside), wheel.position(gate.outside))
  width = distance(inside, outside)
  (near, far) = (gaps[gate.inside], gaps[gate.outside])
  is_on_stroke = windings[gate.inside] != windings[gate.outside] and near + far > 1e-6
  (home, play) = if is_on_stroke {
    (width * near / (near + far), slack)
  } else {
    (width / 2.0, width)
  }

  start = home.clamp(clearance, width - clearance)
  Track {
    inside,
    way: (outside - inside) / width,
    start,
    low: max(home - play, clearance),
    high: min(home + play, width - clearance),
  }
}

// Moves a bead halfway to where it would be in line with its neighbors. They're in the panes on
// either side of its gate, so that line is never parallel to it.
fn eased(track: Track, before: Point, at: Point, after: Point) -> Point {
  in_line = (before - track.inside).cross(after - before) / track.way.cross(after - before)
  along = (at - track.inside).dot(track.way)
  track.at(((along + in_line) / 2.0).clamp(track.low, track.high))
}
