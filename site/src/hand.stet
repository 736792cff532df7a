// What the person's hand is doing on the sheet.
import browser
import ./drafting
import ./geometry { Point, point, sheet_size }
import ./gesture { Gesture }
import ./grip { pin_under }
import ./settings
import ./spot { Spot }
import ./stage
import ./studio

var gesture: Gesture? = none

// Only the pointer that began a gesture can go on with it.
var pointer_id: Int? = none

// The keyboard's pen, which appears once a key is pressed on the sheet.
pub var cursor: Spot? = none

// Where a pointer last was on the sheet, and the slack that a press there would have.
var hover: (Point, F64)? = none

pub live is_busy = @gesture is not none
pub live trail = @gesture?.trail(drafting.is_on)
pub live grip = @gesture?.grip(drafting.is_on)

pub live shown_pins = @grip?.shown(stage.session.sheet.pins) else stage.session.sheet.pins

pub live is_gripping = @grip is not none and @pointer_id is not none

pub live could_grip = @pointer_id is none
  and not drafting.is_on
  and @hover is some((at, slack))
  and pin_under(at, slack, stage.session.sheet) is not none

fn position(event: PointerEvent) -> Point { point(event.x, event.y) * (sheet_size / event.width) }

fn slack_of(event: PointerEvent) -> F64 {
  slack_in_pixels = if event.touch { 10.0 } else { 6.0 }
  slack_in_pixels * sheet_size / event.width
}

fn begin(at: Point, slack: F64) {
  @gesture = Gesture.begin(at, slack, stage.session.sheet, drafting.is_on)
}

pub fn press(event: PointerEvent) {
  if event.button != 0 or @pointer_id is not none { return }
  begin(position(event), slack_of(event))
  @pointer_id = event.id
  @cursor = none
}

pub fn drag(event: PointerEvent) {
  @hover = (position(event), slack_of(event))
  if @pointer_id != event.id { return }
  if edit @gesture is some(gesture) { gesture.extend(position(event)) }
}

pub fn release(event: PointerEvent) {
  if @pointer_id != event.id { return }
  drag(event)
  finish()
}

pub fn interrupt(event: PointerEvent) {
  if @pointer_id == event.id { cancel() }
}

pub fn press_key(event: KeyEvent) {
  if event.ctrl or event.meta or event.alt or @pointer_id is not none { return }
  stride = if event.shift { 5.0 } else { 25.0 }
  match event.key {
    "ArrowLeft" => move_cursor(point(-stride, 0.0))
    "ArrowRight" => move_cursor(point(stride, 0.0))
    "ArrowUp" => move_cursor(point(0.0, -stride))
    "ArrowDown" => move_cursor(point(0.0, stride))
    " " | "Enter" => if not event.repeat { lower_or_lift_pen(is_tap: event.key == "Enter") }
    else => return
  }

  event.prevent_default()
}

fn move_cursor(step: Point) {
  from = @cursor?.point() else point(sheet_size, sheet_size) / 2.0
  to = Spot.nearest(from + step)
  @cursor = to
  if edit @gesture is some(gesture) { gesture.extend(to.point()) }
}

fn lower_or_lift_pen(is_tap: Bool = false) {
  at = @cursor else return move_cursor(point(0.0, 0.0))
  if @gesture is not none { return finish() }
  begin(at.point(), 4.0)
  if is_tap { finish() }
}

// The sheet also loses the focus when its window does, but then it gets it back.
pub fn put_pen_away() {
  if not document.has_focus() { return }
  if @cursor is not none { cancel() }
  @cursor = none
}

fn finish() {
  if @grip is some(grip) {
    _ = studio.make(grip.meaning(stage.session.sheet))
  } else if @trail is some(trail) {
    if drafting.is_on {
      studio.revise_draft(:add(trail.piece(drafting.snaps)))
    } else {
      _ = studio.make(trail.meaning(stage.session.sheet, symmetry: settings.symmetry))
    }
  }

  cancel()
}

pub fn cancel() {
  @gesture = none
  @pointer_id = none
}

// A button that's let go in another window may never be reported.
task cancel_on_leaving {
  loop {
    await Window.wait_for(["blur"])
    if @pointer_id is not none { cancel() }
  }
}
