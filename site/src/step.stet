// The kinds of step that can be undone. A step's kind decides what it saves, what becomes of the
// drawing that it replaces, and how much Undo brings back.

pub type Step =
  // A stroke, pin, pull or move, on one's own drawing or on the opening example.
  | change
  // The first of those on a linked print, which makes it one's own.
  | takeover
  // Clear, an example or a link.
  | replacement
  // An earlier drawing, from this place in the list.
  | choice(place: Size)
  | new_spacing
  // It changed only the draft.
  | revision
