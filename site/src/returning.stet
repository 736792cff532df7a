// The way back after a reload, to the moment at which the sheet was waiting for a draft.
import page { StorageArea }
import router
import ./bookmark { Bookmark, read_bookmark }
import ./design { Design }
import ./drafting
import ./keeping
import ./settings
import ./stage

// A tab has its own bookmark, which no other can move, and the shared one serves a new tab.
const areas = [StorageArea.session, :local]

// The bookmark that the page opened with, until it has been used.
var first_bookmark = areas.filter_map(area => bookmark_in(area)).first()

live bookmark: Bookmark? = if drafting.current.is_empty() {
  none
} else {
  Bookmark.of(stage.scene, settings.look, settings.symmetry)
}

fn own_drawing() -> Design { stage.scene.own_drawing(settings.look) }

fn bookmark_in(area: StorageArea) -> Bookmark? {
  text = try keeping.saved_bookmark(area)
  read_bookmark(text, keeping.saved_draft(), router.fragment(), own_drawing())
}

// It follows the sheet, so whatever changes that while there's a draft is covered.
task keep_bookmark {
  restart on @bookmark, drafting.current, router.fragment()

  text = @bookmark?.written(drafting.current, router.fragment())
  for area in areas {
    if area == :local and keeping.saved_draft() != drafting.current { continue }
    if keeping.saved_bookmark(area) == text { continue }
    if not keeping.save_bookmark(text, area) { return }
  }
}

// Only the first call can do anything. The clock then plays the rest of the way.
pub fn set_out() {
  mark = @first_bookmark.take() else return
  if mark.is_outdated_by(own_drawing()) { return }
  _ = stage.swap_in(mark.way_back_from(stage.scene))
  settings.adopt(mark.design.look())
  settings.adopt_symmetry(mark.symmetry)
}
