// The page's state: the session on the sheet, its history, and the clock that moves it.
import extra/undo
import widgets/toasts
import ./bookmark { Bookmark }
import ./design { Design, Look }
import ./draft { Draft, Revision }
import ./drafting
import ./examples { Example }
import ./hand
import ./inspector
import ./keeping
import ./notices
import ./scene { Scene }
import ./serpent { Spacing }
import ./session { Change, Cue, Session }
import ./settings
import ./step { Step }
import ./symmetry { Stroke }

// All that Undo may bring back. `step` is the one that led there.
data Snapshot { scene: Scene, draft: Draft, look: Look, step: Step }

var scene = first_scene()
var last_step = Step.replacement

// Undo goes back to the moment before a change, with the serpents where they were then.
var history = undo.History<Snapshot>.new(max_steps: 50)

pub var is_paused = wants_less_motion()

pub live session = @scene.session
pub live design = @scene.design(settings.look)
pub live own_drawing = @scene.own_drawing(settings.look)
pub live is_opening = @scene.showing == :opening
pub live is_visiting = @scene.showing is :visit(_)
pub live is_returning = @scene.rerun is not none
pub live is_blank = @session.cues.is_empty()
pub live can_undo = @history.can_undo()
pub live can_redo = @history.can_redo()

pub live bookmark: Bookmark? = if drafting.current.is_empty() {
  none
} else {
  Bookmark.of(@scene, settings.look, settings.symmetry)
}

pub live hint: Text = if @scene.rerun is some(rerun) {
  notices.returning_hint(rerun.session.moment, rerun.goal)
} else if drafting.is_on and not hand.has_pin {
  notices.draft_hint(drafting.current.is_empty(), hand.cursor is not none)
} else if hand.cursor is none {
  notices.hint(@session.sheet, @is_opening, @is_paused)
} else if hand.has_pin {
  notices.carrying_hint
} else {
  notices.keyboard_hint
}

fn wants_less_motion() -> Bool { Window.matches_media("(prefers-reduced-motion: reduce)") }

fn first_scene() -> Scene {
  saved = keeping.saved_design()
  spacing = saved?.spacing else Spacing.steadily
  if saved is some(design) and not design.cues.is_empty() {
    return Scene {
      session: Session(design.cues, spacing),
      is_example: keeping.is_saved_example(design),
    }
  }

  Scene { session: fresh(:surf, spacing), showing: :opening }
}

fn fresh(example: Example, spacing: Spacing) -> Session {
  Session(example.cues(Random.below(1_000_000)), spacing)
}

// The serpents wait for a hand that's on the sheet, so that it can aim between them, and for a
// draft.
task tighten {
  run while @session.is_running()
    and not @is_paused
    and hand.gesture is none
    and drafting.current.is_empty()
    and not @is_returning

  var last_frame = await Window.next_frame()
  var ticks_due = 0.0
  loop {
    now = await Window.next_frame()
    ticks_due += settings.speed.ticks_in(now - last_frame, @session.sheet)
    last_frame = now
    advance_by(edit @scene.session, ticks_due.to_int_clamped(0, 1000))
    ticks_due -= ticks_due.floor()
  }
}

// The sheet never changes under a hand, so this waits for one too.
task catch_up {
  run while @is_returning and hand.gesture is none

  loop {
    _ = await Window.next_frame()
    var rerun = @scene.rerun.take() else return
    advance_by(edit rerun.session, min(rerun.goal - rerun.session.moment, 200))
    if rerun.session.moment < rerun.goal and rerun.session.is_running() {
      @scene.rerun = rerun
    } else {
      @scene.session = rerun.session
    }
  }
}

// A crowded sheet runs slower, and doesn't make the page stop answering.
fn advance_by(edit session: Session, ticks: Int) {
  deadline = Clock.monotonic() + 20ms
  for _ in 0..ticks {
    session.advance()
    if Clock.monotonic() >= deadline { return }
  }
}

pub fn toggle_pause() { @is_paused = not @is_paused }

fn snapshot() -> Snapshot {
  Snapshot { scene: @scene, draft: drafting.current, look: settings.look, step: @last_step }
}

// It's called just before the step is taken.
fn record(step: Step) {
  @history.record(snapshot())
  @last_step = step
}

// Every change that the person makes to the sheet is one step to undo.
fn move_on_to(take next: Scene, step: Step, look: Look? = none) {
  record(step)
  if look is some(new_look) { settings.adopt(new_look) }
  save_changes_since(replace(edit @scene, next), step)
}

// Only what has changed is saved, since another tab may have saved a drawing in the meantime.
fn save_changes_since(before: Scene, step: Step, is_undone: Bool = false) {
  (was, now) = (before.own_drawing(settings.look), @own_drawing)
  is_choice = step is :choice(_)
  if now.cues != was.cues or is_choice {
    keeping.save_drawing(now, @scene.is_example, was.cues, step, is_undone)
  } else if now.spacing != was.spacing {
    keeping.save_part(design => design.spacing = now.spacing)
  }

  if @session.cues != before.session.cues or is_choice { keeping.leave_link() }
}

// Returns false if the change was refused, or hatched or moved nothing.
pub fn make(change: Change) -> Bool {
  // It returns true only if it went ahead, which it doesn't with a stroke that hatched nothing.
  claim if result { move_on_to called }
  claim before move_on_to(_, _, _) {
    change is not :draw(_) or any Session.make returned hatched { hatched != 0 }
  }

  // A pin that's brought home is nothing to remark on, unless it has left the sheet.
  if change is :move_pin(from, to) and from == to and @session.sheet.pins.has(from.point()) {
    return false
  }

  is_stroke = change is :draw(_)
  var next = if is_stroke and @is_opening {
    Scene { session: Session([], @session.spacing) }
  } else {
    Scene { session: @session, showing: if @is_opening { :opening } else { :own } }
  }

  if notices.refusal(change, next.session) is some(why) {
    toasts.show(why)
    return false
  }

  hatched = next.session.make(change)
  if change is :draw(stroke) {
    for notice in notices.after_stroke(stroke, hatched, next.session.sheet) { toasts.show(notice) }
    if hatched == 0 { return false }
    inspector.choose_serpent(next.session.sheet.serpents.size - hatched)
  }

  move_on_to(next, if @is_visiting { :takeover } else { :change })
  true
}

pub fn revise_draft(take revision: Revision) {
  // It saves nothing but the draft. The bookmark then follows by itself.
  claim never uses keeping.save except [keeping.save_draft]

  var next = copy drafting.current
  next.revise(revision)
  record(:revision)
  drafting.replace_with(next)
}

// The step that `make` records has the draft in it, so one Undo brings that back too.
pub fn hatch_draft() {
  claim before drafting.replace_with(_) { make returned true }

  // It never acts on a sheet that's still on its way back to where the draft was waiting.
  claim if old @scene.rerun is not none { make never called }

  if @scene.rerun is not none { return }
  stroke = Stroke { line: drafting.current.line(), symmetry: settings.symmetry }
  if make(:draw(stroke)) { drafting.replace_with(Draft()) }
}

fn play_from_start() {
  @is_paused = false
  inspector.choose_serpent(0)
}

pub fn replay() {
  @scene = @scene.restarted(@session.spacing)
  play_from_start()
}

pub fn set_spacing(spacing: Spacing) {
  if spacing == @session.spacing { return }
  move_on_to(@scene.restarted(spacing), :new_spacing)
  play_from_start()
}

pub fn show_example(example: Example) {
  move_on_to(@scene.replaced_by(fresh(example, @session.spacing), is_example: true), :replacement)
  play_from_start()
}

// The person's drawing stays as it's saved, and the link stays in the address.
pub fn open(linked: Design) {
  record(:replacement)
  @scene = @scene.visiting(linked, settings.look)
  settings.adopt(linked.look())
  @is_paused = wants_less_motion()
  inspector.choose_serpent(0)
}

pub fn return_to(mark: Bookmark) {
  if mark.is_outdated_by(@own_drawing) { return }
  @scene = mark.way_back_from(@scene)
  settings.adopt(mark.design.look())
  settings.adopt_symmetry(mark.symmetry)
}

pub fn clear() {
  move_on_to(@scene.replaced_by(Session([], @session.spacing)), :replacement)
}

pub fn bring_back(earlier: Design, place: Size) {
  next = Scene { session: Session(earlier.cues, earlier.spacing) }
  move_on_to(next, :choice(place), look: earlier.look())
  play_from_start()
}

pub fn step_back() {
  var reached = snapshot()
  if @history.undo(edit reached) { go_to(reached, copy @last_step, is_undone: true) }
}

pub fn step_forward() {
  var reached = snapshot()
  if @history.redo(edit reached) { go_to(reached, reached.step) }
}

// `step` is the one that's being undone or redone.
fn go_to(reached: Snapshot, step: Step, is_undone: Bool = false) {
  @last_step = reached.step
  drafting.replace_with(reached.draft)

  // The serpents may have moved on since, and a draft mustn't wind them back.
  if step == :revision { return }
  if step is :choice(_) { settings.adopt(reached.look) }
  inspector.choose_serpent(0)
  save_changes_since(replace(edit @scene, reached.scene), step, is_undone: is_undone)
}
