// How fast the flow is shown. It makes no difference to the print.
import ./sheet { Sheet }

pub table Speed | label: Str | factor: F64 {
  slow          | "Slow"     | 0.35
  normal        | "Normal"   | 1.0
  fast          | "Fast"     | 4.0
}

// A hidden tab gets no frames, and a slow device few, so a long gap counts as a short one.
const longest_frame = 50.0

// A small serpent would be gone in a blink at the pace that suits a large one, so the pace follows
// the widest that's moving.
pub fn Speed.ticks_in(self, milliseconds: F64, sheet: Sheet) -> F64 {
  widths =
    sheet.serpents.filter_map(it => if it.phase == :tightening { some(it.width) } else { none })
  per_second = max((widths.max() else 0.0) * 0.12, 30.0) * @factor
  per_second * milliseconds.clamp(0.0, longest_frame) / 1000.0
}
