// How fast the flow is shown.
import ./sheet { Sheet }

// A hidden tab gets no frames, and a slow device few, so a long gap counts as a short one.
const longest_frame = 50.0

// A small serpent would be gone in a blink at the pace that suits a large one, so the pace follows
// the widest that's moving. It then sheds about twice a second.
pub fn ticks_in(milliseconds: F64, sheet: Sheet) -> F64 {
  widths =
    sheet.serpents.filter_map(it => if it.phase == :tightening { some(it.width) } else { none })
  per_second = max((widths.max() else 0.0) * 0.15, 30.0)
  per_second * milliseconds.clamp(0.0, longest_frame) / 1000.0
}
