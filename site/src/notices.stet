// What the page says about the sheet, and about a change that didn't do the obvious thing.
import ./design { fits_in_link }
import ./session { Change, Cue, Session }
import ./sheet { Sheet, most_pins, most_serpents }
import ./symmetry { Stroke }
import ./untangle { loses_turns }

// Why the sheet can't take this change at all.
pub fn refusal(change: Change, session: Session) -> Text? {
  // A move that goes ahead has a pin to move, and a free place to put it.
  claim if result is none and change is :move_pin(from, to) {
    session.sheet.pins.has(from.point()) and not session.sheet.pins.has(to.point())
  }

  // A pull that goes ahead has a pin to pull.
  claim if result is none and change is :pull_pin(at) { session.sheet.pins.has(at.point()) }

  sheet = session.sheet
  match change {
    :draw(_) if sheet.serpents.size >= most_serpents =>
      "A sheet holds {most_serpents} serpents. Clear it to draw more."
    :add_pin(_) if sheet.pins.size >= most_pins =>
      "All {most_pins} pins are in. Tap one to pull it out."
    :move_pin(pin, _) | :pull_pin(pin) if not sheet.pins.has(pin.point()) =>
      "That pin is no longer on the sheet, so nothing moved."
    :move_pin(_, to) if sheet.pins.has(to.point()) =>
      "There’s already a pin there, so this one went back."
    _ if not fits_in_link(session.cues + [Cue { tick: 0, change }]) =>
      "That would make this drawing too large to keep. Clear the sheet to draw more."
    else => none
  }
}

pub fn after_stroke(stroke: Stroke, hatched: Int, sheet: Sheet) -> List<Text> {
  var remarks = List<Text>()
  if about_hatching(stroke, hatched, sheet) is some(remark) { remarks.push(remark) }
  if hatched > 0 and loses_turns(stroke.outlines(), stroke.symmetry) {
    remarks.push("That went round so often that some turns were left out.")
  }

  remarks
}

fn about_hatching(stroke: Stroke, hatched: Int, sheet: Sheet) -> Text? {
  if hatched == 0 {
    wanted = sheet.loops_of(stroke).size
    if wanted > sheet.room() {
      return "That would make {wanted} serpents, and the sheet has room for only {sheet.room()}, so none hatched."
    }

    if not Sheet().loops_of(stroke).is_empty() {
      return "That stroke was too close to a serpent to hatch. Leave more room."
    }

    return "That loop was too small or thin to hatch. Try a rounder one."
  }

  if stroke.symmetry == :off and sheet.serpents.size >= most_serpents {
    return "The sheet is now full, so any more loops were left out."
  }

  if hatched > 1 { return "Your stroke was split into {hatched} serpents." }
  none
}

// The line above the sheet, which suggests what to try next.
pub fn hint(sheet: Sheet, is_opening: Bool, is_paused: Bool) -> Str {
  if is_opening {
    return "Drag on the sheet to draw your own loop. Tap it to put in a pin."
  }

  if sheet.serpents.is_empty() {
    return "Drag on the sheet to draw a loop. Let go, and it hatches."
  }

  if is_paused {
    return "Paused. Add loops and pins at your leisure, and then press Play."
  }

  if sheet.is_moving() {
    return "Tap to put a pin in its way, or draw another loop inside it."
  }

  if sheet.serpents.any(it => it.phase == :held) { return "Held tight. Tap a pin to pull it out." }
  "The print is finished. Draw over it, or clear the sheet."
}

// It counts in tens, since a screen reader speaks every change.
pub fn returning_hint(moment: Int, goal: Int) -> Text {
  "Going back to where your draft was waiting… {10 * moment / goal * 10}%"
}

pub const keyboard_hint = "Arrows move the pen, Space starts or ends a loop, and Enter pins."

pub const carrying_hint = "Arrows carry the pin, and Space or Enter sets it down."

pub table draft_hint(is_empty: Bool, has_pen: Bool) -> Str {
  true  | false => "Drag to add a piece to the draft, or tap to add a corner."
  true  | true  => "Arrows move, Space starts or ends a piece, Enter adds a corner."
  false | false => "The serpents wait until you hatch or discard the draft."
  false | true  => "The serpents wait. Space draws a piece, and Enter a corner."
}
