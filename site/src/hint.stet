// The line above the sheet.
import ./drafting
import ./hand
import ./notices
import ./settings
import ./stage

pub view Hint() {
  live hint: Text = if stage.scene.rerun is some(rerun) {
    notices.returning_hint(rerun.session.moment, rerun.goal)
  } else if hand.grip is not none and hand.cursor is not none {
    notices.carrying_hint
  } else if hand.grip is none and drafting.is_on {
    notices.draft_hint(drafting.current.is_empty(), hand.cursor is not none)
  } else if hand.cursor is not none {
    notices.keyboard_hint
  } else {
    notices.hint(stage.session.sheet, stage.is_opening, settings.is_paused)
  }

  <p class="hint" role="status">{@hint}</p>
}
