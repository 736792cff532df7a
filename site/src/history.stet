// Undo and Redo. They go back to the moment before a step, with the serpents where they were then.
import extra/undo
import ./design { Look }
import ./draft { Draft }
import ./drafting
import ./inspector
import ./saving
import ./scene { Scene }
import ./settings
import ./stage
import ./step { Step }

// All that Undo may bring back. `step` is the one that led there.
data Snapshot { scene: Scene, draft: Draft, look: Look, step: Step }

var snapshots = undo.History<Snapshot>.new(max_steps: 50)
var last_step = Step.replacement

pub live can_undo = @snapshots.can_undo()
pub live can_redo = @snapshots.can_redo()

fn snapshot() -> Snapshot {
  Snapshot { scene: stage.scene, draft: drafting.current, look: settings.look, step: @last_step }
}

// It's called just before the step is taken.
pub fn record(step: Step) {
  @snapshots.record(snapshot())
  @last_step = step
}

pub fn step_back() {
  var reached = snapshot()
  if @snapshots.undo(edit reached) { go_to(reached, copy @last_step, is_undone: true) }
}

pub fn step_forward() {
  var reached = snapshot()
  if @snapshots.redo(edit reached) { go_to(reached, reached.step) }
}

// `step` is the one that's being undone or redone.
fn go_to(reached: Snapshot, step: Step, is_undone: Bool = false) {
  @last_step = reached.step
  drafting.replace_with(reached.draft)

  // The serpents may have moved on since, and a draft mustn't wind them back.
  if step == :revision { return }
  if step is :choice(_) { settings.adopt(reached.look) }
  inspector.choose_serpent(0)
  saving.save_changes_since(stage.swap_in(reached.scene), step, is_undone: is_undone)
}
