// The patterns on a skin. Each is a row of marks that reach back toward the skin before, so they're
// bold where the body moved fast and fine where it crept.
import ./geometry { Point, distance, midpoint, next_index, normal }
import ./paths { circle_path, pair }
import ./skins { Skin }

// A mark is about `width` wide, and no deeper than `deepest`. `contrast` is how far its color is
// from its skin's, and `edging` is the opacity of the line round it.
pub table Pattern | label: Str | width: F64 | deepest: F64 | contrast: F64 | edging: F64 {
  scales          | "Scales"   | 15.0       | 17.0         | 0.2           | 1.0
  teeth           | "Teeth"    | 13.0       | 30.0         | 0.4           | 0.0
  beads           | "Beads"    | 12.0       | 10.0         | 0.6           | 0.0
  hachures        | "Hachures" | 5.5        | 36.0         | 0.6           | 0.0
}

// A stretch of a skin, and the way from there back to the skin before.
data Mark { from: Point, to: Point, back: Point }

// The SVG path of all of a skin's marks.
pub fn Pattern.path(self, skin: Skin) -> Text { @marks(skin).map(mark => @shape(mark)).join("") }

fn Pattern.marks(self, skin: Skin) -> List<Mark> {
  count = (skin.length / @width).to_int_clamped(8, 5000)

  // Every other row is shifted by half a mark, as a snake's scales are.
  stops = evenly_spaced(skin, count, F64(skin.number % 2) / 2.0)
  List
    .filled_by(stops.size, i => {
      (from, to) = (stops[i], stops[next_index(i, stops.size)])
      depth = ((from.depth + to.depth) / 2.0).clamp(-@deepest, @deepest)
      Mark { from: from.at, to: to.at, back: normal(from.at, to.at) * -depth }
    })
    .filter(mark => mark.back.length() >= 0.8)
}

data Stop { at: Point, depth: F64 }

fn evenly_spaced(skin: Skin, count: Int, shift: F64) -> List<Stop> {
  var stops = List<Stop>(), walked = 0.0
  for i, from in skin.outline {
    to = skin.outline[next_index(i, skin.outline.size)]
    edge = distance(from, to)
    while stops.size < count {
      beyond = (F64(stops.size) + shift) * skin.length / F64(count) - walked
      if beyond >= edge { break }
      stops.push(Stop { at: from.mix(to, beyond / edge), depth: skin.depths[i] })
    }

    walked += edge
  }

  stops
}

fn Pattern.shape(self, mark: Mark) -> Text {
  Mark { from, to, back } = mark
  middle = midpoint(from, to)
  match self {
    :scales => "M{pair(from)}C{pair(from + back * 1.25)} {pair(to + back * 1.25)} {pair(to)}"
    :teeth => "M{pair(from)} {pair(middle + back * 0.95)} {pair(to)}"
    :hachures =>
      "M{pair(from.mix(to, 0.32))} {pair(middle + back * 0.9)} {pair(from.mix(to, 0.68))}"
    :beads => circle_path(middle + back * 0.5, back.length() * 0.36)
  }
}
