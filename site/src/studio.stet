// The page's state: the session on the sheet, its history, and the clock that moves it.
import extra/undo
import widgets/toasts
import ./bookmark { Bookmark }
import ./design { Design }
import ./draft { Draft, Revision }
import ./drafting
import ./examples { Example }
import ./hand
import ./inks { Ink }
import ./inspector
import ./keeping
import ./notices
import ./patterns { Pattern }
import ./serpent { Spacing }
import ./session { Change, Cue, Session }
import ./settings
import ./step { Step }
import ./symmetry { Stroke }

// A page with no drawing of the person's opens on an example, which makes way for their first
// stroke. A link sets their drawing aside, and it's still the one to keep until they draw or pin.
data Scene {
  session: Session,
  is_opening: Bool = false,
  // Whether the drawing to keep is an untouched example.
  is_example: Bool = false,
  set_aside: Design? = none,
  // What led to it.
  step: Step = :replacement,
  // The ink and pattern that it had when it was last on the sheet.
  look: (Ink, Pattern)? = none,
  rerun: Rerun? = none,
}

// After a reload, a copy of the session is played out of sight, up to the moment at which it was
// waiting for a draft. It then takes the session's place.
data Rerun { session: Session, goal: Int }

data Snapshot { scene: Scene, draft: Draft }

fn own_drawing(shown: Scene) -> Design {
  if shown.set_aside is some(drawing) { return drawing }
  Design {
    ink: settings.ink,
    pattern: settings.pattern,
    spacing: shown.session.spacing,
    cues: if shown.is_opening { [] } else { shown.session.cues },
  }
}

var scene = first_scene()

// Undo goes back to the moment before a change, with the serpents where they were then.
var history = undo.History<Snapshot>.new(max_steps: 50)

pub var is_paused = wants_less_motion()

pub live session = @scene.session
pub live is_opening = @scene.is_opening
pub live is_visiting = @scene.set_aside is not none
pub live is_returning = @scene.rerun is not none
pub live is_blank = @session.cues.is_empty()
pub live can_undo = @history.can_undo()
pub live can_redo = @history.can_redo()

pub live bookmark: Bookmark? = if drafting.current.is_empty() {
  none
} else {
  Bookmark {
    showing: if @is_visiting { :visit } else if @is_opening { :opening } else { :own },
    design: keeping.current_design(),
    moment: @scene.rerun?.goal else @session.moment,
    symmetry: settings.symmetry,
  }
}

pub live hint: Text = if @scene.rerun is some(rerun) {
  notices.returning_hint(rerun.session.moment, rerun.goal)
} else if drafting.is_on and not hand.has_pin {
  notices.draft_hint(drafting.current.is_empty(), hand.cursor is not none)
} else if hand.cursor is none {
  notices.hint(@session.sheet, @is_opening, @is_paused)
} else if hand.has_pin {
  notices.carrying_hint
} else {
  notices.keyboard_hint
}

fn wants_less_motion() -> Bool { Window.matches_media("(prefers-reduced-motion: reduce)") }

fn first_scene() -> Scene {
  saved = keeping.saved_design()
  spacing = saved?.spacing else Spacing.steadily
  if saved is some(design) and not design.cues.is_empty() {
    return Scene {
      session: Session(design.cues, spacing),
      is_example: keeping.is_saved_example(design),
    }
  }

  Scene { session: fresh(:surf, spacing), is_opening: true }
}

fn fresh(example: Example, spacing: Spacing) -> Session {
  Session(example.cues(Random.below(1_000_000)), spacing)
}

// The serpents wait for a hand that's on the sheet, so that it can aim between them, and for a
// draft.
task tighten {
  run while @session.is_running()
    and not @is_paused
    and hand.gesture is none
    and drafting.current.is_empty()
    and not @is_returning

  var last_frame = await Window.next_frame()
  var ticks_due = 0.0
  loop {
    now = await Window.next_frame()
    ticks_due += settings.speed.ticks_in(now - last_frame, @session.sheet)
    last_frame = now
    advance_by(edit @scene.session, ticks_due.to_int_clamped(0, 1000))
    ticks_due -= ticks_due.floor()
  }
}

// The sheet never changes under a hand, so this waits for one too.
task catch_up {
  run while @is_returning and hand.gesture is none

  loop {
    _ = await Window.next_frame()
    var rerun = @scene.rerun.take() else return
    advance_by(edit rerun.session, min(rerun.goal - rerun.session.moment, 200))
    if rerun.session.moment < rerun.goal and rerun.session.is_running() {
      @scene.rerun = rerun
    } else {
      @scene.session = rerun.session
    }
  }
}

// A crowded sheet runs slower, and doesn't make the page stop answering.
fn advance_by(edit session: Session, ticks: Int) {
  deadline = Clock.monotonic() + 20ms
  for _ in 0..ticks {
    session.advance()
    if Clock.monotonic() >= deadline { return }
  }
}

pub fn toggle_pause() { @is_paused = not @is_paused }

fn scene_as_shown() -> Scene { Scene { ..@scene, look: (settings.ink, settings.pattern) } }

fn with_draft(take shown: Scene) -> Snapshot { Snapshot { scene: shown, draft: drafting.current } }

// Every change that the person makes to the sheet is one step to undo.
fn move_on_to(take next: Scene) {
  before = scene_as_shown()
  @scene = next
  save_changes_since(before, copy @scene.step)
  @history.record(with_draft(before))
}

// Only what has changed is saved, since another tab may have saved a drawing in the meantime.
fn save_changes_since(before: Scene, step: Step, is_undone: Bool = false) {
  (was, now) = (own_drawing(before), own_drawing(@scene))
  is_choice = step is :choice(_)
  if now.cues != was.cues or is_choice {
    keeping.save_drawing(now, @scene.is_example, was.cues, step, is_undone)
  } else if now.spacing != was.spacing {
    keeping.save_part(design => design.spacing = now.spacing)
  }

  if @session.cues != before.session.cues or is_choice { keeping.leave_link() }
}

fn start_again_with(take session: Session, is_example: Bool = false) {
  move_on_to(Scene {
    session,
    is_example: if @is_visiting { @scene.is_example } else { is_example },
    set_aside: @scene.set_aside,
  })
}

// Returns false if the change was refused, or hatched or moved nothing.
pub fn make(change: Change) -> Bool {
  // It returns true only if it went ahead, which it doesn't with a stroke that hatched nothing.
  claim if result { move_on_to called }
  claim before move_on_to(_) {
    change is not :draw(_) or any Session.make returned hatched { hatched != 0 }
  }

  // A pin that's brought home is nothing to remark on, unless it has left the sheet.
  if change is :move_pin(from, to) and from == to and @session.sheet.pins.has(from.point()) {
    return false
  }

  is_stroke = change is :draw(_)
  var next = if is_stroke and @is_opening {
    Scene { session: Session([], @session.spacing) }
  } else {
    Scene { session: @session, is_opening: @is_opening }
  }

  if notices.refusal(change, next.session) is some(why) {
    toasts.show(why)
    return false
  }

  hatched = next.session.make(change)
  if change is :draw(stroke) {
    for notice in notices.after_stroke(stroke, hatched, next.session.sheet) { toasts.show(notice) }
    if hatched == 0 { return false }
    inspector.choose_serpent(next.session.sheet.serpents.size - hatched)
  }

  next.step = if @is_visiting { :takeover } else { :change }
  move_on_to(next)
  true
}

pub fn revise_draft(take revision: Revision) {
  // It saves nothing but the draft. The bookmark then follows by itself.
  claim never uses keeping.save except [keeping.save_draft]

  var next = copy drafting.current
  next.revise(revision)
  @history.record(with_draft(scene_as_shown()))
  @scene.step = :revision
  drafting.replace_with(next)
}

// The step that `make` records has the draft in it, so one Undo brings that back too.
pub fn hatch_draft() {
  claim before drafting.replace_with(_) { make returned true }

  // It never acts on a sheet that's still on its way back to where the draft was waiting.
  claim if old @scene.rerun is not none { make never called }

  if @scene.rerun is not none { return }
  stroke = Stroke { line: drafting.current.line(), symmetry: settings.symmetry }
  if make(:draw(stroke)) { drafting.replace_with(Draft()) }
}

fn play_from_start() {
  @is_paused = false
  inspector.choose_serpent(0)
}

fn restarted(spacing: Spacing) -> Scene {
  Scene { ..@scene, session: Session(@session.cues, spacing), rerun: none }
}

pub fn replay() {
  @scene = restarted(@session.spacing)
  play_from_start()
}

pub fn set_spacing(spacing: Spacing) {
  if spacing == @session.spacing { return }
  move_on_to(Scene { ..restarted(spacing), step: :new_spacing })
  play_from_start()
}

pub fn show_example(example: Example) {
  start_again_with(fresh(example, @session.spacing), is_example: true)
  play_from_start()
}

pub fn open(design: Design) {
  linked = Scene {
    session: Session(design.cues, design.spacing),
    is_example: @scene.is_example,
    set_aside: own_drawing(@scene),
  }

  @history.record(with_draft(replace(edit @scene, linked)))
  settings.adopt(design.ink, design.pattern)
  @is_paused = wants_less_motion()
  inspector.choose_serpent(0)
}

// The page has only just opened, so a session that has the right drawing is at its start.
pub fn return_to(mark: Bookmark) {
  saved = own_drawing(@scene)
  if mark.is_outdated_by(saved) { return }
  Design { ink, pattern, spacing, cues } = mark.design
  is_shown = @session.cues == cues and @session.spacing == spacing
  start = if is_shown { @session } else { Session(cues, spacing) }
  @scene = Scene {
    session: start,
    is_opening: mark.showing == :opening,
    is_example: @scene.is_example,
    set_aside: if mark.showing == :visit { some(saved) } else { none },
    rerun: if mark.moment > 0 { some(Rerun { session: start, goal: mark.moment }) } else { none },
  }

  settings.adopt(ink, pattern)
  settings.adopt_symmetry(mark.symmetry)
}

pub fn clear() { start_again_with(Session([], @session.spacing)) }

pub fn bring_back(design: Design, place: Size) {
  before = scene_as_shown()
  @scene = Scene { session: Session(design.cues, design.spacing), step: :choice(place) }
  settings.adopt(design.ink, design.pattern)
  save_changes_since(before, :choice(place))
  @history.record(with_draft(before))
  play_from_start()
}

pub fn step_back() {
  var snapshot = with_draft(scene_as_shown())
  if @history.undo(edit snapshot) { go_to(snapshot, copy @scene.step, is_undone: true) }
}

pub fn step_forward() {
  var snapshot = with_draft(scene_as_shown())
  if @history.redo(edit snapshot) { go_to(snapshot, snapshot.scene.step) }
}

// `step` is the one that's being undone or redone.
fn go_to(snapshot: Snapshot, step: Step, is_undone: Bool = false) {
  drafting.replace_with(snapshot.draft)

  // The serpents may have moved on since, and a draft mustn't wind them back.
  if step == :revision {
    @scene.step = snapshot.scene.step
    return
  }

  before = replace(edit @scene, snapshot.scene)
  if step is :choice(_) and @scene.look is some((ink, pattern)) { settings.adopt(ink, pattern) }
  inspector.choose_serpent(0)
  save_changes_since(before, step, is_undone: is_undone)
}
