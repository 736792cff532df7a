// Where the sheet is waiting for a draft, written as text so that a reload can go back there.
//
// It has the whole drawing, since what's on the sheet may be neither the saved one nor the link's.
import fnv
import ./design { Design, read_design }
import ./draft { Draft }
import ./symmetry { Symmetry }

// A visit is to a linked print, or to whatever has replaced that.
pub type Showing = own | opening | visit

pub data Bookmark { showing: Showing, design: Design, moment: Int, symmetry: Symmetry }

// A bookmark is good for just one draft, with one link in the address or none.
fn fingerprint(draft: Draft, link: Str) -> Text { "{fnv.hash_32("{draft.written()} {link}")}" }

pub fn Bookmark.written(self, draft: Draft, link: Str) -> Text {
  "{fingerprint(draft, link)} {@showing.name} {@moment} {@symmetry.name} {@design.written()}"
}

// It's none if the text is damaged, or was written for another draft or link.
pub fn read_bookmark(text: Str, draft: Draft, link: Str) -> Bookmark? {
  [owner, showing, moment, symmetry, design] = text.split(' ').list() else return none
  if owner != fingerprint(draft, link) { return none }
  Bookmark {
    showing: try Showing.from_name(showing),
    design: try read_design(design),
    moment: try moment.parse_digits(10),
    symmetry: try Symmetry.from_name(symmetry),
  }
}

// Whether another tab has changed the drawing that it was made on, other than in ink or pattern.
pub fn Bookmark.is_outdated_by(self, saved: Design) -> Bool {
  match @showing {
    :own => saved.cues != @design.cues or saved.spacing != @design.spacing
    :opening => not saved.cues.is_empty() or saved.spacing != @design.spacing
    :visit => false
  }
}
