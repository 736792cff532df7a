// What each serpent has left on the sheet, and how it's shaded.
import ./serpent { Serpent }
import ./skins { Skin }

// It has nothing that changes between one skin and the next, so the print is seldom redrawn.
pub data Impression {
  key number: Int,
  width: F64,
  full_count: F64,
  is_finished: Bool,
  is_reversed: Bool,
  skins: List<Frozen<Skin>>,
}

pub fn impression_of(serpent: Serpent, index: Int) -> Impression {
  Impression {
    number: index + 1,
    width: serpent.width,
    full_count: serpent.full_count(),
    is_finished: serpent.phase != :tightening,
    is_reversed: serpent.is_reversed,
    skins: serpent.skins.all,
  }
}

// The widest come first, so that they don't cover those nested inside them.
pub fn impressions_of(serpents: [Serpent]) -> List<Impression> {
  var all = List.filled_by(serpents.size, i => impression_of(serpents[i], i))
  all.sort_with((a, b) => a.width > b.width)
  all
}

// Where a skin's shade is, from 0 to 1. A serpent that's held early would use only the first few
// shades, so once it has stopped, its skins are spread over them all.
pub fn Impression.tone(self, skin: Skin) -> F64 {
  last = if @is_finished { @progress(@skins[@skins.size - 1]) } else { 1.0 }
  tone = if last > 0.0 { @progress(skin) / last } else { 0.0 }
  if @is_reversed { 1.0 - tone } else { tone }
}

// Going by time alone would leave a maze all one color, since its corridors go so quickly.
fn Impression.progress(self, skin: Skin) -> F64 {
  by_time = F64(skin.number - 1) / max(@full_count, 1.0)
  by_length = 1.0 - skin.length / @skins[0].length
  (by_time + by_length) / 2.0
}
