// The person's draft, and the switch that sends their gestures to it.
import ./draft { Draft }
import ./keeping

pub var current = keeping.saved_draft()
pub var is_on = not @current.is_empty()
pub var snaps = false

// It can't be turned off while the draft has anything in it.
pub fn switch(is_wanted: Bool) { @is_on = is_wanted or not @current.is_empty() }

pub fn set_snaps(is_wanted: Bool) { @snaps = is_wanted }

// It's saved only if it has changed, since another tab may have saved its own in the meantime.
pub fn replace_with(take next: Draft) {
  if next == @current { return }
  keeping.save_draft(next)
  @current = next
  if not @current.is_empty() { @is_on = true }
}
