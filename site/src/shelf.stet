// The drawings that have been replaced, newest first. A drawing is known by its strokes and pins.
import ./design { Design, read_design }
import ./session { Cue }
import ./step { Step }

const room = 8

pub type Shelf { pub readonly designs: List<Design> }
  claim @designs.size <= 8

pub fn Shelf.written(self) -> Text { @designs.map(design => design.written()).join("\n") }

// A line that's damaged doesn't cost the others.
pub fn read_shelf(text: Str) -> Shelf {
  var designs = text.lines().filter_map(line => read_design(line))
  designs.truncate(room)
  Shelf { designs }
}

pub fn Shelf.add(edit self, design: Design, place: Size) {
  claim if place < 8 { @designs.has(design) }

  @remove(design.cues)
  at = min(place, @designs.size)
  @designs.insert(at, design)
  @designs.truncate(room)
}

pub fn Shelf.remove(edit self, cues: [Cue]) {
  claim every design in old @designs { design.cues == cues or @designs.has(design) }

  @designs.retain(design => design.cues != cues)
}

// A step, or undoing one, has changed a tab's drawing from `was` to `incoming`. `outgoing` is the
// person's drawing that was saved until now, which may be another tab's.
pub fn Shelf.exchange(
  edit self,
  outgoing: Design?,
  was: [Cue],
  incoming: [Cue],
  step: Step,
  is_undone: Bool,
) {
  // Editing a drawing that's in the list never costs another its place.
  claim if step == :change and (old @designs).any(it => it.cues == was) {
    every design in old @designs {
      design.cues == was or design.cues == outgoing?.cues or @designs.has(design)
    }
  }

  // Another tab's drawing goes in, unless it's blank or is just what's being saved.
  claim if step == :change and outgoing is some(other) and other.cues != was {
    other.cues.is_empty() or other.cues == incoming or @designs.has(other)
  }

  // Editing the drawing that's saved, as a lone tab does, leaves the list as it is.
  claim if step == :change and outgoing?.cues == was { identical(self, old self) }

  // A drawing that another tab has pushed into the list comes out again, as if it had been chosen.
  if step == :change {
    if outgoing?.cues != was { @remove(was) }
  } else {
    @remove(incoming)
  }

  design = outgoing else return
  if design.cues.is_empty() or design.cues == incoming { return }
  match step {
    :change => if design.cues != was { @add(design, 0) }
    :takeover if is_undone => if design.cues != was { @add(design, 0) }
    :choice(place) if is_undone => @add(design, place)
    else => @add(design, 0)
  }
}
