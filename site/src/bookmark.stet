// Where the sheet is waiting for a draft, written as text so that a reload can go back there.
//
// It has the whole drawing, since what's on the sheet may be neither the saved one nor the link's.
import fnv
import ./design { Design, Look, read_design }
import ./draft { Draft }
import ./scene { Rerun, Scene, Showing }
import ./session { Session }
import ./symmetry { Symmetry }

pub data Bookmark { showing: Showing, design: Design, moment: Int, symmetry: Symmetry }

pub fn Bookmark.of(scene: Scene, look: Look, symmetry: Symmetry) -> Bookmark {
  Bookmark {
    showing: scene.showing,
    design: scene.design(look),
    moment: scene.rerun?.goal else scene.session.moment,
    symmetry,
  }
}

// The scene that sets out for the bookmark's moment. The page has only just opened on `first`, so
// if that has the right drawing, it's at its start.
pub fn Bookmark.way_back_from(self, first: Scene) -> Scene {
  is_shown = first.session.cues == @design.cues and first.session.spacing == @design.spacing
  start = if is_shown { first.session } else { Session(@design.cues, @design.spacing) }
  Scene {
    session: start,
    showing: @showing,
    is_example: first.is_example,
    rerun: if @moment > 0 { some(Rerun { session: start, goal: @moment }) } else { none },
  }
}

table name_of(showing: Showing) -> Str {
  :own      => "own"
  :opening  => "opening"
  :visit(_) => "visit"
}

// Only the name is written, so a visit sets aside whichever drawing is saved by now.
fn read_showing(name: Str, saved: Design) -> Showing? {
  [Showing.own, :opening, :visit(Frozen.of(saved))].first_where(it => name_of(it) == name)
}

// A bookmark is good for just one draft, with one link in the address or none.
fn fingerprint(draft: Draft, link: Str) -> Text { "{fnv.hash_32("{draft.written()} {link}")}" }

pub fn Bookmark.written(self, draft: Draft, link: Str) -> Text {
  "{fingerprint(draft, link)} {name_of(@showing)} {@moment} {@symmetry.name} {@design.written()}"
}

// It's none if the text is damaged, or was written for another draft or link.
pub fn read_bookmark(text: Str, draft: Draft, link: Str, saved: Design) -> Bookmark? {
  [owner, showing, moment, symmetry, design] = text.split(' ').list() else return none
  if owner != fingerprint(draft, link) { return none }
  Bookmark {
    showing: try read_showing(showing, saved),
    design: try read_design(design),
    moment: try moment.parse_digits(10),
    symmetry: try Symmetry.from_name(symmetry),
  }
}

// Whether another tab has changed the drawing that it was made on, other than in ink or pattern.
pub fn Bookmark.is_outdated_by(self, saved: Design) -> Bool {
  match @showing {
    :own => saved.cues != @design.cues or saved.spacing != @design.spacing
    :opening => not saved.cues.is_empty() or saved.spacing != @design.spacing
    :visit(_) => false
  }
}
