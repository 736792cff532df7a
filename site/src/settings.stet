// The person's choices of how a print looks, how fast it's made, and how strokes are copied.
import ./design { Look }
import ./inks { Ink }
import ./keeping
import ./pace { Speed }
import ./patterns { Pattern }
import ./symmetry { Symmetry }

pub var ink = keeping.saved_design()?.ink else Ink.verdigris
pub var pattern = keeping.saved_design()?.pattern else Pattern.scales
pub var speed = Speed.normal
pub var is_paused = wants_less_motion()
pub var symmetry = keeping.saved_symmetry()

pub live look = Look { ink: @ink, pattern: @pattern }

pub fn set_speed(choice: Speed) { @speed = choice }

fn wants_less_motion() -> Bool { Window.matches_media("(prefers-reduced-motion: reduce)") }

pub fn toggle_pause() { @is_paused = not @is_paused }

pub fn play() { @is_paused = false }

pub fn play_unless_less_motion() { @is_paused = wants_less_motion() }

pub fn set_symmetry(choice: Symmetry) {
  @symmetry = choice
  keeping.save_symmetry(choice)
}

pub fn adopt_symmetry(new_symmetry: Symmetry) { @symmetry = new_symmetry }

pub fn adopt(new_look: Look) {
  @ink = new_look.ink
  @pattern = new_look.pattern
}
