// Keeps a print: in the browser for next time, in a link, or in a file.
import browser
import router
import widgets/toasts
import ./design { Design, fits_in_link, read_design, read_link }
import ./geometry { sheet_size }
import ./serpent { Spacing }
import ./session { Cue }
import ./settings
import ./studio

const storage_key = "design"

fn current_design() -> Design {
  Design {
    ink: settings.ink,
    pattern: settings.pattern,
    spacing: studio.session.spacing,
    cues: studio.session.cues,
  }
}

pub fn saved_design() -> Design? { read_design(try Storage.get(:local, storage_key)) }

pub fn save_drawing(cues: [Cue], spacing: Spacing) {
  save(Design { ink: settings.ink, pattern: settings.pattern, spacing, cues })
}

// Saves one choice, and leaves the rest of what's saved as it is.
pub fn save_part(change: fn(edit Design)) {
  var design = saved_design() else Design { ..current_design(), cues: [] }
  change(edit design)
  save(design)
}

pub fn save(design: Design) {
  // A save never fails without the person being told.
  claim after Storage.set returned false { toasts.show called }

  if not Storage.set(:local, storage_key, design.written()) {
    toasts.show("This browser couldn’t save that. Copy a link to keep your drawing.")
  }
}

// Once a link no longer describes the sheet, a reload mustn't go back to it.
pub fn leave_link() {
  if router.fragment() != "" { router.replace("/") }
}

task open_link {
  restart on router.fragment()

  if router.fragment() == "" { return }
  match read_link(router.fragment()) {
    :sound(design) => studio.open(design)
    :too_large => toasts.show("That link is too large to open.", kind: :error)
    :damaged =>
      toasts.show("That link is damaged, so its drawing couldn’t be opened.", kind: :error)
  }
}

pub action copy_link() {
  skip if running

  // Only a drawing that was saved before there were limits can be over them.
  if not fits_in_link(studio.session.cues) {
    return toasts.show("This drawing is too large for a link.", kind: :error)
  }

  (page, _) = window.location.href.cut('#')
  if await Clipboard.write("{page}#{current_design().written()}") {
    toasts.show("Link copied. It plays this print from the start.", kind: :success)
  } else {
    toasts.show("This browser wouldn’t copy the link.", kind: :error)
  }
}

// The file is the page's own drawing, so the two can't differ.
pub fn download() {
  layers = ["#print", "#figures"].filter_map(id => document.query_selector(id))
  drawing = layers.map(layer => XMLSerializer().serialize_to_string(layer)).join("")
  file = "<svg xmlns=\"http://www.w3.org/2000/svg\" viewBox=\"0 0 {sheet_size} {sheet_size}\">{drawing}</svg>"
  Files.download(Files.from_bytes("serpent.svg", "image/svg+xml", file))
}
