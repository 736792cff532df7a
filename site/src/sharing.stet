// Takes a print away from the page, as a link on the clipboard or as a file.
import browser
import widgets/toasts
import ./design { fits_in_link }
import ./geometry { sheet_size }
import ./stage

pub action copy_link() {
  skip if running

  // Only a drawing that was saved before there were limits can be over them.
  if not fits_in_link(stage.session.cues) {
    return toasts.show("This drawing is too large for a link.", kind: :error)
  }

  (page, _) = window.location.href.cut('#')
  if await Clipboard.write("{page}#{stage.design.written()}") {
    toasts.show("Link copied. It plays this print from the start.", kind: :success)
  } else {
    toasts.show("This browser wouldn’t copy the link.", kind: :error)
  }
}

// The file is the page's own drawing, so the two can't differ.
pub fn download(is_skins_only: Bool) {
  ids: List<Text> = if is_skins_only { ["#print"] } else { ["#print", "#figures"] }
  layers = ids.filter_map(id => document.query_selector(id))
  drawing = layers.map(layer => XMLSerializer().serialize_to_string(layer)).join("")
  file = "<svg xmlns=\"http://www.w3.org/2000/svg\" viewBox=\"0 0 {sheet_size} {sheet_size}\">{drawing}</svg>"
  Files.download(Files.from_bytes("serpent.svg", "image/svg+xml", file))
}
