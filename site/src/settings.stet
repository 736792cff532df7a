// The person's choices of how a print looks, and how fast it's made.
import ./design { Design }
import ./inks { Ink }
import ./keeping
import ./pace { Speed }
import ./patterns { Pattern }
import ./studio

pub var ink = keeping.saved_design()?.ink else Ink.verdigris
pub var pattern = keeping.saved_design()?.pattern else Pattern.scales
pub var speed = Speed.normal

pub fn set_ink(choice: Ink) {
  @ink = choice
  if not studio.is_visiting { keeping.save_part(design => design.ink = choice) }
}

pub fn set_pattern(choice: Pattern) {
  @pattern = choice
  if not studio.is_visiting { keeping.save_part(design => design.pattern = choice) }
}

pub fn set_speed(choice: Speed) { @speed = choice }

pub fn adopt(design: Design) {
  @ink = design.ink
  @pattern = design.pattern
}
