// The page's state: the session on the sheet, its history, and the clock that moves it.
import extra/undo
import widgets/toasts
import ./design { Design }
import ./examples { Example }
import ./hand
import ./inspector
import ./keeping
import ./notices
import ./serpent { Spacing }
import ./session { Change, Cue, Session }
import ./settings

// A page with no drawing of the person's opens on an example, which makes way for their first
// stroke. A link sets their drawing aside, and it's still the one to keep until they draw or pin.
data Scene { session: Session, is_opening: Bool = false, set_aside: Drawing? = none }

data Drawing { spacing: Spacing, cues: List<Cue> }

fn Scene.own_drawing(self) -> Drawing {
  if @set_aside is some(drawing) { return drawing }
  Drawing { spacing: @session.spacing, cues: if @is_opening { [] } else { @session.cues } }
}

var scene = first_scene()

// Undo goes back to the moment before a change, with the serpents where they were then.
var history = undo.History<Scene>.new(max_steps: 50)

pub var is_paused = wants_less_motion()

pub live session = @scene.session
pub live is_opening = @scene.is_opening
pub live is_visiting = @scene.set_aside is not none
pub live is_blank = @session.cues.is_empty()
pub live can_undo = @history.can_undo()
pub live can_redo = @history.can_redo()

pub live hint = if hand.cursor is none {
  notices.hint(@session.sheet, @is_opening, @is_paused)
} else {
  notices.keyboard_hint
}

fn wants_less_motion() -> Bool { Window.matches_media("(prefers-reduced-motion: reduce)") }

fn first_scene() -> Scene {
  saved = keeping.saved_design()
  spacing = saved?.spacing else Spacing.steadily
  if saved is some(design) and not design.cues.is_empty() {
    return Scene { session: Session(design.cues, spacing) }
  }

  Scene { session: fresh(:surf, spacing), is_opening: true }
}

fn fresh(example: Example, spacing: Spacing) -> Session {
  Session(example.cues(Random.below(1_000_000)), spacing)
}

// The serpents wait for a hand that's on the sheet, so that it can aim between them.
task tighten {
  run while @session.is_running() and not @is_paused and hand.gesture is none

  var last_frame = await Window.next_frame()
  var ticks_due = 0.0
  loop {
    now = await Window.next_frame()
    ticks_due += settings.speed.ticks_in(now - last_frame, @session.sheet)
    last_frame = now
    advance_by(ticks_due.to_int_clamped(0, 1000))
    ticks_due -= ticks_due.floor()
  }
}

// A crowded sheet runs slower, and doesn't make the page stop answering.
fn advance_by(ticks: Int) {
  deadline = Clock.monotonic() + 20ms
  for _ in 0..ticks {
    @scene.session.advance()
    if Clock.monotonic() >= deadline { return }
  }
}

pub fn toggle_pause() { @is_paused = not @is_paused }

// Every change that the person makes to the sheet is one step to undo.
fn move_on_to(take next: Scene) {
  before = replace(edit @scene, next)
  save_changes_since(before)
  @history.record(before)
}

// Only what has changed is saved, since another tab may have saved a drawing in the meantime.
fn save_changes_since(before: Scene) {
  (was, now) = (before.own_drawing(), @scene.own_drawing())
  if now.cues != was.cues {
    keeping.save_drawing(now.cues, now.spacing)
  } else if now.spacing != was.spacing {
    keeping.save_part(design => design.spacing = now.spacing)
  }

  if @session.cues != before.session.cues { keeping.leave_link() }
}

fn start_again_with(take session: Session) {
  move_on_to(Scene { session, set_aside: @scene.set_aside })
}

pub fn make(change: Change) {
  is_stroke = change is :draw(_)
  var next = if is_stroke and @is_opening {
    Scene { session: Session([], @session.spacing) }
  } else {
    Scene { session: @session, is_opening: @is_opening }
  }

  if notices.refusal(change, next.session) is some(why) { return toasts.show(why) }
  hatched = next.session.make(change)
  if change is :draw(spots) {
    stroke = spots.map(spot => spot.point())
    for notice in notices.after_stroke(stroke, hatched, next.session.sheet) { toasts.show(notice) }
    if hatched == 0 { return }
    inspector.choose_serpent(next.session.sheet.serpents.size - hatched)
  }

  move_on_to(next)
}

fn play_from_start() {
  @is_paused = false
  inspector.choose_serpent(0)
}

pub fn replay() {
  @scene.session = Session(@session.cues, @session.spacing)
  play_from_start()
}

pub fn set_spacing(spacing: Spacing) {
  if spacing == @session.spacing { return }
  move_on_to(Scene { ..@scene, session: Session(@session.cues, spacing) })
  play_from_start()
}

pub fn show_example(example: Example) {
  start_again_with(fresh(example, @session.spacing))
  play_from_start()
}

pub fn open(design: Design) {
  linked = Scene { session: Session(design.cues, design.spacing), set_aside: @scene.own_drawing() }
  @history.record(replace(edit @scene, linked))
  settings.adopt(design)
  @is_paused = wants_less_motion()
  inspector.choose_serpent(0)
}

pub fn clear() { start_again_with(Session([], @session.spacing)) }

pub fn step_back() {
  before = copy @scene
  if @history.undo(edit @scene) { after_history_step(before) }
}

pub fn step_forward() {
  before = copy @scene
  if @history.redo(edit @scene) { after_history_step(before) }
}

fn after_history_step(before: Scene) {
  inspector.choose_serpent(0)
  save_changes_since(before)
}
