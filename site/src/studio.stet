// The page's state: the session on the sheet, and the clock that moves it.
import extra/undo
import widgets/toasts
import ./examples { Example }
import ./hand
import ./inspector
import ./notices
import ./serpent { Spacing }
import ./session { Change, Cue, Session }
import ./settings

pub var session = Session(Example.surf.cues(Random.below(1_000_000)), :steadily)

// The page opens on an example, which makes way for the first stroke.
pub var is_opening = true
pub var is_paused = false

// Undo goes back to the moment before a change, with the serpents where they were then.
data Snapshot { session: Session, is_opening: Bool }

var history = undo.History<Snapshot>.new(max_steps: 50)

pub live can_undo = @history.can_undo()
pub live can_redo = @history.can_redo()
pub live is_running = @session.is_running()
pub live hint = notices.hint(@session.sheet, @is_opening, @is_paused)

// The serpents wait for a hand that's on the sheet, so that it can aim between them.
task tighten {
  run while @is_running and not @is_paused and hand.gesture is none

  var last_frame = await Window.next_frame()
  var ticks_due = 0.0
  loop {
    now = await Window.next_frame()
    ticks_due += settings.speed.ticks_in(now - last_frame, @session.sheet)
    last_frame = now
    while ticks_due >= 1.0 {
      @session.advance()
      ticks_due -= 1.0
    }
  }
}

pub fn make(change: Change) {
  is_stroke = change is :draw(_)
  var next = if is_stroke and @is_opening { Session([], @session.spacing) } else { copy @session }
  if notices.refusal(change, next.sheet) is some(why) { return toasts.show(why) }
  hatched = next.make(change)
  if is_stroke and notices.after_stroke(hatched, next.sheet) is some(notice) { toasts.show(notice) }
  if is_stroke and hatched == 0 { return }
  remember()
  @session = next
  if is_stroke {
    @is_opening = false
    inspector.choose_serpent(@session.sheet.serpents.size - hatched)
  }
}

pub fn toggle_pause() { @is_paused = not @is_paused }

fn start_over(cues: [Cue], spacing: Spacing) {
  @session = Session(cues, spacing)
  inspector.choose_serpent(0)
}

pub fn replay() {
  start_over(copy @session.cues, @session.spacing)
  @is_paused = false
}

pub fn set_spacing(spacing: Spacing) {
  if spacing == @session.spacing { return }
  remember()
  start_over(copy @session.cues, spacing)
}

pub fn show_example(example: Example) {
  remember()
  start_over(example.cues(Random.below(1_000_000)), @session.spacing)
  @is_opening = false
  @is_paused = false
}

pub fn clear() {
  remember()
  start_over([], @session.spacing)
  @is_opening = false
}

fn snapshot() -> Snapshot { Snapshot { session: @session, is_opening: @is_opening } }

fn remember() { @history.record(snapshot()) }

fn restore(take moment: Snapshot) {
  @session = moment.session
  @is_opening = moment.is_opening
  inspector.choose_serpent(0)
}

pub fn step_back() {
  var moment = snapshot()
  if @history.undo(edit moment) { restore(moment) }
}

pub fn step_forward() {
  var moment = snapshot()
  if @history.redo(edit moment) { restore(moment) }
}
