// What's on the sheet, and how that stands to the person's own drawing.
import ./design { Design, Look }
import ./serpent { Spacing }
import ./session { Session }

pub type Showing =
  | own
  // A page with no drawing of the person's opens on an example, which makes way for their first
  // stroke.
  | opening
  // A linked print, or whatever has replaced that. The person's drawing is set aside, and it's
  // still the one to keep until they draw or pin.
  | visit(set_aside: Frozen<Design>)

// After a reload, a copy of the session is played out of sight, up to the moment at which it was
// waiting for a draft. It then takes the session's place.
pub data Rerun { session: Session, goal: Int }

pub data Scene {
  session: Session,
  showing: Showing = :own,
  // Whether the drawing to keep is an untouched example.
  is_example: Bool = false,
  rerun: Rerun? = none,
}

// The drawing that's on the sheet.
pub fn Scene.design(self, look: Look) -> Design {
  Design { ink: look.ink, pattern: look.pattern, spacing: @session.spacing, cues: @session.cues }
}

// The drawing to keep.
pub fn Scene.own_drawing(self, look: Look) -> Design {
  match @showing {
    :own => @design(look)
    :opening => Design { ..@design(look), cues: [] }
    :visit(set_aside) => set_aside
  }
}

pub fn Scene.restarted(self, spacing: Spacing) -> Scene {
  Scene { session: Session(@session.cues, spacing), showing: @showing, is_example: @is_example }
}

// A visit goes on, and the drawing that it set aside is still the one to keep.
pub fn Scene.replaced_by(self, take session: Session, is_example: Bool = false) -> Scene {
  if @showing is :visit(_) {
    Scene { session, showing: @showing, is_example: @is_example }
  } else {
    Scene { session, is_example }
  }
}

// `look` is the one that the person's own drawing has.
pub fn Scene.visiting(self, linked: Design, look: Look) -> Scene {
  Scene {
    session: Session(linked.cues, linked.spacing),
    showing: :visit(Frozen.of(@own_drawing(look))),
    is_example: @is_example,
  }
}
