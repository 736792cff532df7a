// The person's draft, and the switch that sends their gestures to it.
import ./draft { Draft }

pub var current = Draft()
pub var is_on = false

// It can't be turned off while the draft has anything in it.
pub fn switch(is_wanted: Bool) { @is_on = is_wanted or not @current.is_empty() }

pub fn replace_with(take next: Draft) {
  @current = next
  if not @current.is_empty() { @is_on = true }
}
