// The skins that one serpent has shed.
import ./geometry { Point, perimeter }

// Lengths are shown to the millimeter, so a skin has to be shorter by that much to count as new.
const least_shortening = 1.0

// `depths` has how far the body had moved at each point since the skin before, along its normal.
pub data Skin { number: Int, length: F64, outline: List<Point>, depths: List<F64> }

// The first skin is the shape that was drawn.
pub type Skins { pub readonly all: List<Frozen<Skin>> }
  claim not @all.is_empty()
  // Skins are numbered from 1, without gaps.
  claim every i, skin in @all { skin.number == i + 1 }
  // Each is shorter than the one before, and that's the length of its own outline.
  claim every i in 1..@all.size { @all[i].length < @all[i - 1].length }
  claim every skin in @all { skin.length == perimeter(skin.outline) }

pub fn Skins.new(outline: [Point]) -> Skins {
  require perimeter(outline) >= 0.0
  claim result.all.size == 1 and identical(result.all[0].outline[..], outline)

  depths = List.filled(outline.size, 0.0)
  first = Skin { number: 1, length: perimeter(outline), outline, depths }
  Skins { all: [Frozen.of(first)] }
}

pub fn Skins.latest(self) -> read Skin { @all[@all.size - 1] }

pub fn Skins.would_accept(self, outline: [Point]) -> Bool {
  @latest().length - perimeter(outline) >= least_shortening
}

// Adds a skin, unless it wouldn't be shorter than the latest.
pub fn Skins.shed(edit self, outline: [Point], depths: [F64]) {
  spec is_shorter = old @latest().length - perimeter(outline) >= least_shortening
  claim if is_shorter {
    @all.size == old @all.size + 1 and identical(@latest().outline[..], outline)
  } else {
    identical(self, old self)
  }

  // What has been printed is never changed.
  claim every i, skin in old @all { identical(@all[i], skin) }

  if @would_accept(outline) {
    length = perimeter(outline)
    @all.push(Frozen.of(Skin { number: @all.size + 1, length, outline, depths }))
  }
}
