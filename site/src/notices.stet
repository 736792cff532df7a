// What the page says when a change didn't do the obvious thing.
import ./session { Change }
import ./sheet { Sheet, most_pins, most_serpents }

// Why the sheet can't take this change at all.
pub fn refusal(change: Change, sheet: Sheet) -> Text? {
  match change {
    :draw(_) if sheet.serpents.size >= most_serpents =>
      "A sheet holds {most_serpents} serpents. Clear it to draw more."
    :add_pin(_) if sheet.pins.size >= most_pins =>
      "All {most_pins} pins are in. Tap one to pull it out."
    else => none
  }
}

pub fn after_stroke(hatched: Int, sheet: Sheet) -> Text? {
  if hatched == 0 {
    return "That loop was too small or thin to hatch. Try a rounder one."
  }

  if sheet.serpents.size >= most_serpents {
    return "The sheet is now full, so any more loops were left out."
  }

  if hatched > 1 { return "Your stroke was split into {hatched} serpents." }
  none
}
