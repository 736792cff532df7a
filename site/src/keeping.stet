// Keeps a print: in the browser for next time, in a link, or in a file.
import browser
import router
import widgets/toasts
import ./design { Design, read_design }
import ./geometry { sheet_size }
import ./settings
import ./studio

const storage_key = "design"

fn current_design() -> Design {
  Design {
    ink: settings.ink,
    pattern: settings.pattern,
    spacing: studio.session.spacing,
    cues: studio.session.cues,
  }
}

pub fn saved_design() -> Design? { read_design(try Storage.get(:local, storage_key)) }

// Only the person's own changes are saved, so just opening a link doesn't lose their drawing.
pub fn save() {
  design = if studio.is_opening {
    Design { ..current_design(), cues: [] }
  } else {
    current_design()
  }

  _ = Storage.set(:local, storage_key, design.written())

  // The link no longer describes the sheet, and a reload would go back to it.
  if router.fragment() != "" { router.replace("/") }
}

task open_link {
  restart on router.fragment()

  if router.fragment() == "" { return }
  match read_design(router.fragment()) {
    some(design) => studio.open(design)
    none => toasts.show("That link is damaged, so its drawing couldn’t be opened.", kind: :error)
  }
}

pub action copy_link() {
  skip if running

  (page, _) = window.location.href.cut('#')
  if await Clipboard.write("{page}#{current_design().written()}") {
    toasts.show("Link copied. It plays this print from the start.", kind: :success)
  } else {
    toasts.show("This browser wouldn’t copy the link.", kind: :error)
  }
}

// The file is the page's own drawing, so the two can't differ.
pub fn download() {
  layers = ["#print", "#figures"].filter_map(id => document.query_selector(id))
  drawing = layers.map(layer => XMLSerializer().serialize_to_string(layer)).join("")
  file = "<svg xmlns=\"http://www.w3.org/2000/svg\" viewBox=\"0 0 {sheet_size} {sheet_size}\">{drawing}</svg>"
  Files.download(Files.from_bytes("serpent.svg", "image/svg+xml", file))
}
