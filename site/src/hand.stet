// What the person's hand is doing on the sheet.
import ./geometry { Point, point, sheet_size }
import ./gesture { Gesture }
import ./studio

pub var gesture: Gesture? = none

// Only the pointer that began a gesture can go on with it.
var pointer_id: Int? = none

fn position(event: PointerEvent) -> Point { point(event.x, event.y) * (sheet_size / event.width) }

pub fn press(event: PointerEvent) {
  if event.button != 0 or @pointer_id is not none { return }
  slack_in_pixels = if event.touch { 10.0 } else { 6.0 }
  @gesture = Gesture(position(event), slack_in_pixels * sheet_size / event.width)
  @pointer_id = event.id
}

pub fn drag(event: PointerEvent) {
  if @pointer_id != event.id { return }
  if edit @gesture is some(gesture) { gesture.extend(position(event)) }
}

pub fn release(event: PointerEvent) {
  if @pointer_id != event.id { return }
  drag(event)
  finish()
}

pub fn interrupt(event: PointerEvent) {
  if @pointer_id == event.id { cancel() }
}

fn finish() {
  if @gesture is some(gesture) { studio.make(gesture.meaning(studio.session.sheet)) }
  cancel()
}

pub fn cancel() {
  @gesture = none
  @pointer_id = none
}

// A button that's let go in another window may never be reported.
task cancel_on_leaving {
  loop {
    await Window.wait_for(["blur"])
    cancel()
  }
}
