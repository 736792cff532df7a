// Saves what a step has changed in the person's drawing, so that a reload comes back to it.
import router
import ./design { Design }
import ./keeping
import ./scene { Scene }
import ./settings
import ./stage
import ./step { Step }

// Only what has changed is saved, since another tab may have saved a drawing in the meantime.
pub fn save_changes_since(before: Scene, step: Step, is_undone: Bool = false) {
  (was, now) = (before.own_drawing(settings.look), stage.scene.own_drawing(settings.look))
  is_choice = step is :choice(_)
  if now.cues != was.cues or is_choice {
    keeping.save_drawing(now, stage.scene.is_example, was.cues, step, is_undone)
  } else if now.spacing != was.spacing {
    save_part(design => design.spacing = now.spacing)
  }

  if stage.session.cues != before.session.cues or is_choice { leave_link() }
}

// Saves one choice, and leaves the rest of what's saved as it is.
pub fn save_part(change: fn(edit Design)) {
  var design = keeping.saved_design() else Design { ..stage.design, cues: [] }
  change(edit design)
  keeping.save_design(design)
}

// Once a link no longer describes the sheet, a reload mustn't go back to it.
fn leave_link() {
  if router.fragment() != "" { router.replace("/") }
}
