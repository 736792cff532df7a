// What each serpent has left on the sheet, and how it's shaded.
import ./nesting { Nesting }
import ./serpent { Serpent }
import ./skins { Skin }

// It has nothing that changes between one skin and the next, so the print is seldom redrawn.
pub data Impression {
  key number: Int,
  width: F64,
  full_count: F64,
  is_finished: Bool,
  is_reversed: Bool,
  skins: List<Frozen<Skin>>,
}

pub fn impression_of(serpent: Serpent, index: Int) -> Impression {
  Impression {
    number: index + 1,
    width: serpent.width,
    full_count: serpent.full_count(),
    is_finished: serpent.phase != :tightening,
    is_reversed: serpent.is_reversed,
    skins: serpent.skins.all,
  }
}

// The widest come first.
pub fn impressions_of(serpents: [Serpent]) -> List<Impression> {
  var all = List.filled_by(serpents.size, i => impression_of(serpents[i], i))
  all.sort_with((a, b) => a.width > b.width)
  all
}

// A run of one serpent's skins that are printed together, which is `impression.skins[from..to]`.
pub data Layer { impression: Impression, from: Int, to: Int }

// The print, from the bottom up. The impressions keep their order, except that a skin waits for the
// whole print of each serpent that went round it.
pub fn layers_of(impressions: [Impression], nestings: [Nesting]) -> List<Layer> {
  // No skin is covered by a serpent that went round its own when it was shed.
  claim every k, above in result {
    every below in result[..k] { not must_wait(below, above.impression.number, nestings) }
  }

  // As many skins are printed as were shed.
  claim result.sum(skins_in) == impressions.sum(it => it.skins.size)

  var layers = List<Layer>()
  var rests = impressions.map(it => Layer { impression: it, from: 0, to: it.skins.size })
  while not rests.is_empty() {
    invariant every below in layers {
      every rest in rests { not must_wait(below, rest.impression.number, nestings) }
    }

    invariant layers.sum(skins_in) + rests.sum(skins_in) == impressions.sum(it => it.skins.size)

    place = rests.find_where(rest => printable(rest, rests, nestings) > rest.from)
      else panic("serpents can't go round one another in a ring")
    to = printable(rests[place], rests, nestings)
    layers.push(Layer { ..rests[place], to })
    if to == rests[place].to { _ = rests.remove(place) } else { rests[place].from = to }
  }

  layers
}

spec fn skins_in(layer: Layer) -> Int { layer.to - layer.from }

// Whether any of a layer's skins was shed inside this serpent.
spec fn must_wait(layer: Layer, serpent: Int, nestings: [Nesting]) -> Bool {
  nestings.any(it => {
    it.outer == serpent and it.inner == layer.impression.number and it.earlier_skins < layer.to
  })
}

// How many of a serpent's skins can be printed while these parts of the print are still to come.
fn printable(rest: Layer, rests: [Layer], nestings: [Nesting]) -> Int {
  claim every it in nestings {
    every other in rests {
      if it.inner == rest.impression.number and it.outer == other.impression.number {
        result <= it.earlier_skins
      }
    }
  }

  var count = rest.to
  for nesting in nestings {
    if nesting.inner == rest.impression.number
        and rests.any(it => it.impression.number == nesting.outer) {
      count = min(count, nesting.earlier_skins)
    }
  }

  count
}

// Where a skin's shade is, from 0 to 1. A serpent that's held early would use only the first few
// shades, so once it has stopped, its skins are spread over them all.
pub fn Impression.tone(self, skin: Skin) -> F64 {
  last = if @is_finished { @progress(@skins[@skins.size - 1]) } else { 1.0 }
  tone = if last > 0.0 { @progress(skin) / last } else { 0.0 }
  if @is_reversed { 1.0 - tone } else { tone }
}

// Going by time alone would leave a maze all one color, since its corridors go so quickly.
fn Impression.progress(self, skin: Skin) -> F64 {
  by_time = F64(skin.number - 1) / max(@full_count, 1.0)
  by_length = 1.0 - skin.length / @skins[0].length
  (by_time + by_length) / 2.0
}
