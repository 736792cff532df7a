// What the person can do to the sheet and the draft, and which of those are steps to undo.
import widgets/toasts
import ./design { Design, Look }
import ./draft { Draft, Revision }
import ./drafting
import ./examples { Example }
import ./history
import ./inks { Ink }
import ./inspector
import ./keeping
import ./notices
import ./patterns { Pattern }
import ./saving
import ./scene { Scene }
import ./serpent { Spacing }
import ./session { Change, Session }
import ./settings
import ./stage
import ./step { Step }
import ./symmetry { Stroke }

// Every change that the person makes to the sheet is one step to undo.
fn move_on_to(take next: Scene, step: Step, look: Look? = none) {
  history.record(step)
  if look is some(new_look) { settings.adopt(new_look) }
  saving.save_changes_since(stage.swap_in(next), step)
}

// Returns false if the change was refused, or hatched or moved nothing.
pub fn make(change: Change) -> Bool {
  // It returns true only if it went ahead, which it doesn't with a stroke that hatched nothing.
  claim if result { move_on_to called }
  claim before move_on_to(_, _, _) {
    change is not :draw(_) or any Session.make returned hatched { hatched != 0 }
  }

  // A pin that's brought home is nothing to remark on, unless it has left the sheet.
  if change is :move_pin(from, to) and from == to and stage.session.sheet.pins.has(from.point()) {
    return false
  }

  is_stroke = change is :draw(_)
  var next = if is_stroke and stage.is_opening {
    Scene { session: Session([], stage.session.spacing) }
  } else {
    Scene { session: stage.session, showing: if stage.is_opening { :opening } else { :own } }
  }

  if notices.refusal(change, next.session) is some(why) {
    toasts.show(why)
    return false
  }

  hatched = next.session.make(change)
  if change is :draw(stroke) {
    for notice in notices.after_stroke(stroke, hatched, next.session.sheet) { toasts.show(notice) }
    if hatched == 0 { return false }
    inspector.choose_serpent(next.session.sheet.serpents.size - hatched)
  }

  move_on_to(next, if stage.is_visiting { :takeover } else { :change })
  true
}

pub fn revise_draft(take revision: Revision) {
  // It saves nothing but the draft. The bookmark then follows by itself.
  claim never uses keeping.save except [keeping.save_draft]

  var next = copy drafting.current
  next.revise(revision)
  history.record(:revision)
  drafting.replace_with(next)
}

// The step that `make` records has the draft in it, so one Undo brings that back too.
pub fn hatch_draft() {
  claim before drafting.replace_with(_) { make returned true }

  // It never acts on a sheet that's still on its way back to where the draft was waiting.
  claim if old stage.scene.rerun is not none { make never called }

  if stage.scene.rerun is not none { return }
  stroke = Stroke { line: drafting.current.line(), symmetry: settings.symmetry }
  if make(:draw(stroke)) { drafting.replace_with(Draft()) }
}

fn play_from_start() {
  settings.play()
  inspector.choose_serpent(0)
}

pub fn replay() {
  _ = stage.swap_in(stage.scene.restarted(stage.session.spacing))
  play_from_start()
}

// An ink or a pattern is no step to undo. One that's tried on a linked print isn't saved.
pub fn set_ink(ink: Ink) {
  settings.adopt(Look { ..settings.look, ink })
  if not stage.is_visiting { saving.save_part(design => design.ink = ink) }
}

pub fn set_pattern(pattern: Pattern) {
  settings.adopt(Look { ..settings.look, pattern })
  if not stage.is_visiting { saving.save_part(design => design.pattern = pattern) }
}

pub fn set_spacing(spacing: Spacing) {
  if spacing == stage.session.spacing { return }
  move_on_to(stage.scene.restarted(spacing), :new_spacing)
  play_from_start()
}

pub fn show_example(example: Example) {
  session = stage.fresh(example, stage.session.spacing)
  move_on_to(stage.scene.replaced_by(session, is_example: true), :replacement)
  play_from_start()
}

// The person's drawing stays as it's saved, and the link stays in the address.
pub fn open(linked: Design) {
  history.record(:replacement)
  _ = stage.swap_in(stage.scene.visiting(linked, settings.look))
  settings.adopt(linked.look())
  settings.play_unless_less_motion()
  inspector.choose_serpent(0)
}

pub fn clear() {
  move_on_to(stage.scene.replaced_by(Session([], stage.session.spacing)), :replacement)
}

pub fn bring_back(earlier: Design, place: Size) {
  next = Scene { session: Session(earlier.cues, earlier.spacing) }
  move_on_to(next, :choice(place), look: earlier.look())
  play_from_start()
}
