// All that's needed to make a print again, written as text that can go in a link.
//
// The parts are joined by dots, as in "woad.beads.often.draw-0-c8c8ioc8ioio.pin-35-fkfk". Each cue
// has its tick, and then two base-32 digits for each coordinate. A symmetric stroke has its
// symmetry in place of "draw", as in "fold6-0-c8c8ioc8", and only the line that was drawn. A move
// has the pin's old place and then its new one, as in "move-40-fkfkiofk".
import ./geometry { perimeter }
import ./inks { Ink }
import ./patterns { Pattern }
import ./serpent { Spacing }
import ./session { Change, Cue }
import ./spot { Coordinate, Spot }
import ./symmetry { Stroke, Symmetry }

pub data Design { ink: Ink, pattern: Pattern, spacing: Spacing, cues: List<Cue> }

// The part of a design that makes no difference to how the serpents move.
pub data Look { ink: Ink, pattern: Pattern }

pub fn Design.look(self) -> Look { Look { ink: @ink, pattern: @pattern } }

const digits = "0123456789abcdefghijklmnopqrstuv"

// Any more could hang the tab. A pin change is a pin, a pull or a move, and the line is all the
// strokes' length. Every copy's points and line count.
const most_strokes = 100
const most_pin_changes = 5000
const most_points = 100_000
const longest_line = 1_000_000.0
const longest_link = 1_000_000

pub fn fits_in_link(cues: [Cue]) -> Bool {
  claim if result { cues.count(is_stroke) <= 100 and cues.size <= 5100 }
  claim if result { cues.sum(points_in) <= 100_000 }

  strokes = cues.count(is_stroke)
  if strokes > most_strokes or cues.size - strokes > most_pin_changes { return false }
  var points = 0, line = 0.0
  for cue in cues {
    :draw(stroke) = cue.change else continue
    points += stroke.line.size * stroke.symmetry.copies
    if points > most_points { return false }
    line += stroke.outlines().sum(outline => perimeter(outline))
  }

  line <= longest_line
}

spec fn points_in(cue: Cue) -> Int {
  if cue.change is :draw(stroke) { stroke.line.size * stroke.symmetry.copies } else { 0 }
}

fn is_stroke(cue: Cue) -> Bool { cue.change is :draw(_) }

pub type Link = sound(Design) | damaged | too_large

pub fn read_link(text: Str) -> Link {
  claim if result is :sound(design) { fits_in_link(design.cues) }

  if text.size > longest_link { return :too_large }
  design = read_design(text) else return :damaged
  if fits_in_link(design.cues) { :sound(design) } else { :too_large }
}

pub fn Design.written(self) -> Text {
  var parts: List<Text> = [@ink.name, @pattern.name, @spacing.name]
  for cue in @cues {
    parts.push(match cue.change {
      :draw(stroke) => "{kind_of(stroke.symmetry)}-{cue.tick}-{write_spots(stroke.line)}"
      :add_pin(spot) => "pin-{cue.tick}-{write_spot(spot)}"
      :pull_pin(spot) => "pull-{cue.tick}-{write_spot(spot)}"
      :move_pin(from, to) => "move-{cue.tick}-{write_spots([from, to])}"
    })
  }

  parts.join(".")
}

fn kind_of(symmetry: Symmetry) -> Str {
  if symmetry == :off { "draw" } else { symmetry.name }
}

pub fn write_spots(spots: [Spot]) -> Text { spots.map(write_spot).join("") }

fn write_spot(spot: Spot) -> Text { write_coordinate(spot.x) + write_coordinate(spot.y) }

fn write_coordinate(at: Coordinate) -> Text { "{Char(digits[at / 32])}{Char(digits[at % 32])}" }

// It's none if the text isn't a design.
pub fn read_design(text: Str) -> Design? {
  parts = text.split('.').list()
  [ink, pattern, spacing, ..] = parts else return none
  var cues = List<Cue>()
  for part in parts[3..] { cues.push(try read_cue(part)) }
  Design {
    ink: try Ink.from_name(ink),
    pattern: try Pattern.from_name(pattern),
    spacing: try Spacing.from_name(spacing),
    cues,
  }
}

fn read_cue(text: Str) -> Cue? {
  [kind, tick, places] = text.split('-').list() else return none
  spots = try read_spots(places)
  change: Change = match kind {
    "pin" if spots.size == 1 => :add_pin(spots[0])
    "pull" if spots.size == 1 => :pull_pin(spots[0])
    "move" if spots.size == 2 => :move_pin(spots[0], spots[1])
    else => :draw(Stroke {
      line: spots,
      symmetry: try Symmetry.all.first_where(it => kind_of(it) == kind),
    })
  }

  Cue { tick: try u32.of(try tick.parse_digits(10)), change }
}

pub fn read_spots(text: [u8]) -> List<Spot>? {
  if text.size % 4 != 0 { return none }
  var spots = List<Spot>()
  for at in 0..text.size by 4 {
    spots.push(Spot {
      x: try read_coordinate(text[at..at + 2]),
      y: try read_coordinate(text[at + 2..at + 4]),
    })
  }

  spots
}

fn read_coordinate(text: [u8]) -> Coordinate? { Coordinate.of(try text.parse_digits(32)) }
