// Simple loops along the lines of a grid. With whole numbers, whether a corner comes twice is an
// exact question, so it can be proved that none does.

pub data Corner { x: Int, y: Int }

pub type Heading = east | south | west | north

fn Corner.toward(self, heading: Heading) -> Corner {
  match heading {
    :east => Corner { x: @x + 1, y: @y }
    :south => Corner { x: @x, y: @y + 1 }
    :west => Corner { x: @x - 1, y: @y }
    :north => Corner { x: @x, y: @y - 1 }
  }
}

spec fn is_step(a: Corner, b: Corner) -> Bool { (a.x - b.x).abs() + (a.y - b.y).abs() == 1 }

pub type Loop { pub readonly corners: List<Corner> }
  claim @corners.size >= 4
  // It's closed, and moves one step at a time.
  claim every i in 1..@corners.size { is_step(@corners[i - 1], @corners[i]) }
  claim is_step(@corners[@corners.size - 1], @corners[0])
  // It comes to no corner twice.
  claim every j in 0..@corners.size {
    every i in 0..j { @corners[i] != @corners[j] }
  }

// The exits led nowhere, or straight back, or into a loop that they weren't part of.
pub type NotALoop {}

// Follows the exits from corner to corner, and returns the loops that they make.
pub fn trace(take exits: Map<Corner, Heading>) -> List<Loop> {
  // No step is lost, and no two loops share a corner.
  claim if succeeds { result.sum(ring => ring.corners.size) == old exits.size }

  claim if succeeds {
    every j in 0..result.size {
      every i in 0..j {
        every corner in result[i].corners { not result[j].corners.has(corner) }
      }
    }
  }

  var loops = List<Loop>()
  starts = exits.keys()
  for done, start in starts {
    invariant loops.sum(ring => ring.corners.size) + exits.size == old exits.size
    invariant every ring in loops {
      every corner in ring.corners { not exits.has(corner) }
    }

    invariant every corner: Corner {
      if exits.has(corner) { starts[done..].has(corner) }
    }

    if exits.has(start) { loops.push(take_loop(edit exits, start)) }
  }

  loops
}

// Each exit is used up as it's followed, which is why no corner can come twice.
fn take_loop(edit exits: Map<Corner, Heading>, start: Corner) -> Loop {
  claim if succeeds { exits.size + result.corners.size == old exits.size }
  claim if succeeds {
    every corner in result.corners { (old exits).has(corner) and not exits.has(corner) }
  }

  claim every corner: Corner {
    if exits.has(corner) { (old exits).has(corner) }
  }

  claim if succeeds {
    every corner: Corner {
      if (old exits).has(corner) { exits.has(corner) or result.corners.has(corner) }
    }
  }

  var corners = List<Corner>(), at = start
  while exits.has(at) {
    invariant if corners.is_empty() {
      at == start
    } else {
      corners[0] == start and is_step(corners[corners.size - 1], at)
    }

    heading = exits.swap_remove(at) else fail NotALoop {}
    corners.push(at)
    at = at.toward(heading)
  }

  if at != start or corners.size < 4 { fail NotALoop {} }
  Loop { corners }
}
