// Keeps a print: in the browser for next time, in a link, or in a file.
import browser
import page { StorageArea }
import router
import storage
import widgets/toasts
import ./bookmark { Bookmark, read_bookmark }
import ./design { Design, fits_in_link, read_design, read_link }
import ./draft { Draft, read_draft }
import ./drafting
import ./geometry { sheet_size }
import ./returning
import ./session { Cue }
import ./settings
import ./shelf { Shelf, read_shelf }
import ./stage
import ./step { Step }
import ./studio
import ./symmetry { Symmetry }

const storage_key = "design"
const shelf_key = "earlier"
const draft_key = "draft"
const bookmark_key = "bookmark"
const symmetry_key = "symmetry"

// The last example that was saved, by which an untouched one is told from a person's drawing.
const example_key = "example"

pub var earlier = saved_shelf()
live other_tabs = storage.watch(shelf_key, on.outside_change: read_shelf_again())

fn saved_shelf() -> Shelf { read_shelf(Storage.get(:local, shelf_key) else "") }

fn read_shelf_again() { @earlier = saved_shelf() }

pub fn is_saved_example(design: Design) -> Bool {
  example = read_design(Storage.get(:local, example_key) else "") else return false
  example.cues == design.cues
}

pub fn saved_design() -> Design? { read_design(try Storage.get(:local, storage_key)) }

pub fn save_design(design: Design) { _ = save(storage_key, design.written()) }

// The shelf is saved first, so that a drawing is never replaced unless it's safe there.
pub fn save_drawing(design: Design, is_example: Bool, was: [Cue], step: Step, is_undone: Bool) {
  before = saved_shelf()
  var after = copy before, outgoing = saved_design()
  if outgoing is some(saved) and is_saved_example(saved) { outgoing = none }
  after.exchange(outgoing, was, design.cues, step, is_undone)
  if after != before and not save(shelf_key, after.written()) { return }
  if save(storage_key, design.written()) {
    if is_example { _ = save(example_key, design.written()) }
    @earlier = after
  } else if after != before {
    _ = save(shelf_key, before.written())
  }
}

pub fn saved_draft() -> Draft { read_draft(Storage.get(:local, draft_key) else "") }

const draft_advice = "Hatch your draft and copy a link to keep it."

pub fn save_draft(draft: Draft) { _ = save(draft_key, draft.written(), advice: draft_advice) }

pub fn saved_bookmark(area: StorageArea) -> Text? { Storage.get(area, bookmark_key) }

pub fn save_bookmark(text: Text?, area: StorageArea) -> Bool {
  save(bookmark_key, text, area: area, advice: draft_advice)
}

pub fn saved_symmetry() -> Symmetry {
  Symmetry.from_name(Storage.get(:local, symmetry_key) else "") else :off
}

pub fn save_symmetry(symmetry: Symmetry) { _ = save(symmetry_key, symmetry.name) }

pub fn save(
  name: Str,
  text: Str?,
  area: StorageArea = :local,
  advice: Str = "Copy a link to keep your drawing.",
) -> Bool {
  // A save never fails without the person being told.
  claim after Storage.set returned false { toasts.show called }

  if Storage.set(area, name, text) { return true }
  toasts.show("This browser couldn’t save that. {advice}")
  false
}

task follow_address {
  restart on router.fragment()

  if router.fragment() != "" { open_link(router.fragment()) }
  returning.set_out()
}

fn open_link(link: Str) {
  match read_link(link) {
    :sound(design) => studio.open(design)
    :too_large => toasts.show("That link is too large to open.", kind: :error)
    :damaged =>
      toasts.show("That link is damaged, so its drawing couldn’t be opened.", kind: :error)
  }
}

pub action copy_link() {
  skip if running

  // Only a drawing that was saved before there were limits can be over them.
  if not fits_in_link(stage.session.cues) {
    return toasts.show("This drawing is too large for a link.", kind: :error)
  }

  (page, _) = window.location.href.cut('#')
  if await Clipboard.write("{page}#{stage.design.written()}") {
    toasts.show("Link copied. It plays this print from the start.", kind: :success)
  } else {
    toasts.show("This browser wouldn’t copy the link.", kind: :error)
  }
}

// The file is the page's own drawing, so the two can't differ.
pub fn download(is_skins_only: Bool) {
  ids: List<Text> = if is_skins_only { ["#print"] } else { ["#print", "#figures"] }
  layers = ids.filter_map(id => document.query_selector(id))
  drawing = layers.map(layer => XMLSerializer().serialize_to_string(layer)).join("")
  file = "<svg xmlns=\"http://www.w3.org/2000/svg\" viewBox=\"0 0 {sheet_size} {sheet_size}\">{drawing}</svg>"
  Files.download(Files.from_bytes("serpent.svg", "image/svg+xml", file))
}
