// Which serpents go round which. Living bodies never cross, so for any two, that's settled when the
// later one hatches.
import ./geometry { Point, is_inside }
import ./serpent { Serpent }

// Serpents are numbered from 1. The inner one had shed `earlier_skins` before the outer went round
// it, and sheds all the rest inside it.
pub data Nesting { outer: Int, inner: Int, earlier_skins: Int }

// The nestings that begin now, when all but the first `older` serpents have just hatched.
pub fn new_nestings(serpents: [Serpent], older: Int) -> List<Nesting> {
  var found = List<Nesting>()
  for i, inner in serpents {
    for j, outer in serpents {
      if i != j and max(i, j) >= older and goes_round(outer, inner) {
        earlier_skins = if i < older { inner.skins.all.size } else { 0 }
        found.push(Nesting { outer: j + 1, inner: i + 1, earlier_skins })
      }
    }
  }

  found
}

// Two living bodies never touch, so any one bead tells.
fn goes_round(outer: Serpent, inner: Serpent) -> Bool {
  outer.phase != :tiny and inner.phase != :tiny and is_inside(inner.body.beads[0], outer.body.beads)
}

// How many of the loops an outline is inside. They never touch, so any one of its points tells.
pub fn nesting_depth(outline: [Point], loops: [List<Point>]) -> Int {
  loops.count(other => other[0] != outline[0] and is_inside(outline[0], other))
}
