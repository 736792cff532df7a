// Reads and writes what's kept in the browser. It imports none of the page's other state, which
// takes its first values from here.
import page { StorageArea }
import storage
import widgets/toasts
import ./design { Design, read_design }
import ./draft { Draft, read_draft }
import ./session { Cue }
import ./shelf { Shelf, read_shelf }
import ./step { Step }
import ./symmetry { Symmetry }

// Each thing is stored under its name here, so renaming one would lose what people have saved.
pub type Key =
  // The person's drawing.
  | design
  // The shelf of earlier drawings.
  | earlier
  // The last example that was saved, by which an untouched one is told from a person's drawing.
  | example
  | draft
  | bookmark
  | symmetry

pub var earlier = saved_shelf()

// Declaring the watch is what starts it, so nothing needs to read it. Without it, the list would go
// stale when another tab changed the shelf.
live shelf_watch = storage.watch(Key.earlier.name, on.outside_change: @earlier = saved_shelf())

fn saved(key: Key, area: StorageArea = :local) -> Text? { Storage.get(area, key.name) }

fn saved_shelf() -> Shelf { read_shelf(saved(:earlier) else "") }

pub fn is_saved_example(design: Design) -> Bool {
  example = read_design(saved(:example) else "") else return false
  example.cues == design.cues
}

pub fn saved_design() -> Design? { read_design(try saved(:design)) }

pub fn save_design(design: Design) { _ = save(:design, design.written()) }

// The shelf is saved first, so that a drawing is never replaced unless it's safe there.
pub fn save_drawing(design: Design, is_example: Bool, was: [Cue], step: Step, is_undone: Bool) {
  before = saved_shelf()
  var after = copy before, outgoing = saved_design()
  if outgoing is some(it) and is_saved_example(it) { outgoing = none }
  after.exchange(outgoing, was, design.cues, step, is_undone)
  if after != before and not save(:earlier, after.written()) { return }
  if save(:design, design.written()) {
    if is_example { _ = save(:example, design.written()) }
    @earlier = after
  } else if after != before {
    _ = save(:earlier, before.written())
  }
}

pub fn saved_draft() -> Draft { read_draft(saved(:draft) else "") }

const draft_advice = "Hatch your draft and copy a link to keep it."

pub fn save_draft(draft: Draft) { _ = save(:draft, draft.written(), advice: draft_advice) }

pub fn saved_bookmark(area: StorageArea) -> Text? { saved(:bookmark, area: area) }

pub fn save_bookmark(text: Text?, area: StorageArea) -> Bool {
  save(:bookmark, text, area: area, advice: draft_advice)
}

pub fn saved_symmetry() -> Symmetry { Symmetry.from_name(saved(:symmetry) else "") else :off }

pub fn save_symmetry(symmetry: Symmetry) { _ = save(:symmetry, symmetry.name) }

pub fn save(
  key: Key,
  text: Str?,
  area: StorageArea = :local,
  advice: Str = "Copy a link to keep your drawing.",
) -> Bool {
  // A save never fails without the person being told.
  claim after Storage.set returned false { toasts.show called }

  if Storage.set(area, key.name, text) { return true }
  toasts.show("This browser couldn’t save that. {advice}")
  false
}
