// The line above the sheet.
import ./drafting
import ./hand
import ./notices
import ./settings
import ./stage

pub view Hint() {
  live hint: Text = if stage.scene.rerun is some(rerun) {
    notices.returning_hint(rerun.session.moment, rerun.goal)
  } else if drafting.is_on and not hand.has_pin {
    notices.draft_hint(drafting.current.is_empty(), hand.cursor is not none)
  } else if hand.cursor is none {
    notices.hint(stage.session.sheet, stage.is_opening, settings.is_paused)
  } else if hand.has_pin {
    notices.carrying_hint
  } else {
    notices.keyboard_hint
  }

  <p class="hint" role="status">{@hint}</p>
}
