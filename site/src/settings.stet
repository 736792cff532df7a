// The person's choices of how a print looks, and how fast it's made.
import ./inks { Ink }
import ./pace { Speed }
import ./patterns { Pattern }

pub var ink = Ink.verdigris
pub var pattern = Pattern.scales
pub var speed = Speed.normal

pub fn set_ink(choice: Ink) { @ink = choice }

pub fn set_pattern(choice: Pattern) { @pattern = choice }

pub fn set_speed(choice: Speed) { @speed = choice }
