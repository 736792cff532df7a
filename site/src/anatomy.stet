// Where a serpent's head, trunk and tail go on its ring of beads.
import ./geometry { Point, distance, next_index, normal, perimeter }

// These are for a serpent of full size.
pub const trunk_width = 11.0
const tail_length = 110.0
const tail_width_in_mouth = 4.0
const head_length = 22.0

// The trunk starts at the head and runs round to the tail, which ends in the mouth.
pub data Anatomy {
  scale: F64,
  head: Point,
  head_degrees: F64,
  trunk: List<Point>,
  tail_outline: List<Point>,
}

pub fn anatomy_of(beads: [Point]) -> Anatomy {
  length = perimeter(beads)
  scale = (length / 500.0).sqrt().clamp(0.4, 1.0)
  tail = last_stretch(beads, min(tail_length, length / 3.0))
  facing = last_stretch(beads, head_length * scale)[0] - beads[0]
  Anatomy {
    scale,
    head: beads[0],
    head_degrees: facing.y.atan2(facing.x).to_degrees(),
    trunk: beads[..beads.size + 2 - tail.size],
    tail_outline: tapered(tail, trunk_width * scale, tail_width_in_mouth * scale),
  }
}

// The fewest beads that cover this length and end at the head.
fn last_stretch(beads: [Point], length: F64) -> List<Point> {
  var start = beads.size, covered = 0.0
  while start > 1 and covered < length {
    start -= 1
    covered += distance(beads[start], beads[next_index(start, beads.size)])
  }

  beads[start..] + [beads[0]]
}

fn tapered(spine: [Point], first_width: F64, last_width: F64) -> List<Point> {
  var left = List<Point>(), right = List<Point>()
  for i, at in spine {
    width = first_width + (last_width - first_width) * F64(i) / F64(spine.size - 1)
    side = normal(spine[max(i - 1, 0)], spine[min(i + 1, spine.size - 1)]) * (width / 2.0)
    left.push(at + side)
    right.push(at - side)
  }

  left + right.reversed()
}
