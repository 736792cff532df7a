import ./geometry { point }
import ./helpers { polygon }
import ./session { Change }
import ./spot { Spot }

fn spot(x: Int, y: Int) -> Spot { Spot.nearest(point(F64(x), F64(y))) }

// What a drag along this way means, on a sheet with these pins. A tap reaches 16 mm.
fn meaning_of(way: [(Int, Int)], pins: [(Int, Int)]) -> Change {
  var sheet = Sheet()
  for pin in polygon(pins) { sheet.add_pin(pin) }
  points = polygon(way)
  var gesture = Gesture.begin(points[0], 8.0, sheet, false)
  for at in points[1..] { gesture.extend(at) }
  if gesture.grip(false) is some(grip) { return grip.meaning(sheet) }
  gesture.trail(false)?.meaning(sheet) else panic("it should have a trail or a grip")
}

test "a drag moves the nearest pin just where a tap would pull it, and otherwise draws" {
  (x, pins) = (each(80..140), [(100, 100), (121, 100)])
  dragged = meaning_of([(x, 100), (500, 500)], pins)
  if x < 84 or x > 137 {
    expect dragged is :draw(_) and meaning_of([(x, 100)], pins) is :add_pin(_)
  } else {
    pin = spot(if x <= 110 { 100 } else { 121 }, 100)
    expect dragged == :move_pin(pin, spot(500, 500))
    expect meaning_of([(x, 100), (x + 5, 105)], pins) == :pull_pin(pin)
  }
}

test "a pin lands where it's let go, however small the last step, or the whole move" {
  pins = [(100, 100)]
  expect meaning_of([(100, 100), (500, 500), (501, 499)], pins)
    == :move_pin(spot(100, 100), spot(501, 499))
  expect meaning_of([(100, 100), (500, 500), (102, 100)], pins)
    == :move_pin(spot(100, 100), spot(102, 100))
}

test "a pin that's dragged out over the margin isn't pulled" {
  x = each(975, 980)
  expect meaning_of([(x, 500), (1100, 500)], [(x, 500)]) == :move_pin(spot(x, 500), spot(980, 500))
}

test "a pin is let go on another just where a tap would pull that one, unless it's back at home" {
  pins = [(100, 100), (110, 100), (980, 300)]
  for (end, landing) in [
    ((126, 100), spot(110, 100)),
    ((127, 100), spot(127, 100)),
    ((1100, 310), spot(980, 300)),
    ((100, 100), spot(100, 100)),
  ] {
    expect meaning_of([(100, 100), (500, 500), end], pins) == :move_pin(spot(100, 100), landing)
  }
}

test "a drag from a pin has that pin, unless Draft was on when it began and is on now" {
  var sheet = Sheet()
  sheet.add_pin(point(100.0, 100.0))
  (was_on, is_on) = (each(false, true), each(false, true))
  var gesture = Gesture.begin(point(100.0, 100.0), 8.0, sheet, was_on)
  gesture.extend(point(500.0, 500.0))
  (piece, change) = (gesture.trail(is_on)?.piece(false), gesture.grip(is_on)?.meaning(sheet))
  if was_on and is_on {
    expect piece == [spot(100, 100), spot(500, 500)] and change is none
  } else {
    expect piece is none and change == :move_pin(spot(100, 100), spot(500, 500))
  }
}
