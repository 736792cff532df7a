import ./geometry { point }
import ./helpers { polygon }

test "a tap pulls the nearest pin in reach, and otherwise adds one" {
  var sheet = Sheet()
  sheet.add_pin(point(100.0, 100.0))
  sheet.add_pin(point(120.0, 100.0))
  expect Gesture(point(112.0, 100.0), 8.0).meaning(sheet) == :pull_pin(Spot { x: 120, y: 100 })
  expect Gesture(point(140.0, 100.0), 8.0).meaning(sheet) == :add_pin(Spot { x: 140, y: 100 })
}

test "a wobbly tap is a tap, but a loop that ends where it began isn't" {
  var gesture = Gesture(point(100.0, 100.0), 8.0)
  gesture.extend(point(105.0, 104.0))
  expect gesture.is_tap()
  gesture.extend(point(300.0, 100.0))
  gesture.extend(point(100.0, 100.0))
  expect not gesture.is_tap()
}

test "a stroke that leaves the sheet runs along its margin" {
  var gesture = Gesture(point(100.0, 100.0), 8.0)
  gesture.extend(point(-500.0, 2000.0))
  gesture.extend(point(-600.0, 2100.0))
  expect gesture.spots == [Spot { x: 100, y: 100 }, Spot { x: 20, y: 980 }]
}

test "only a corner snaps, and one at the margin stays on the sheet" {
  var gesture = Gesture(point(212.0, 213.0), 8.0)
  gesture.extend(point(216.0, 213.0))
  expect gesture.piece(false) == [Spot { x: 212, y: 213 }]
  expect gesture.piece(true) == [Spot { x: 200, y: 225 }]
  gesture.extend(point(303.0, 213.0))
  expect gesture.piece(true) == gesture.spots
  expect Gesture(point(0.0, 1000.0), 8.0).piece(true) == [Spot { x: 25, y: 975 }]
}

fn spot(x: Int, y: Int) -> Spot { Spot.nearest(point(F64(x), F64(y))) }

// What a drag along this way means, on a sheet with these pins. A tap reaches 16 mm.
fn meaning_of(way: [(Int, Int)], pins: [(Int, Int)]) -> Change {
  var sheet = Sheet()
  for pin in polygon(pins) { sheet.add_pin(pin) }
  points = polygon(way)
  var gesture = Gesture(points[0], 8.0, pin: pin_under(points[0], 8.0, sheet))
  for at in points[1..] { gesture.extend(at) }
  gesture.meaning(sheet)
}

test "a drag moves the nearest pin just where a tap would pull it, and otherwise draws" {
  (x, pins) = (each(80..140), [(100, 100), (121, 100)])
  dragged = meaning_of([(x, 100), (500, 500)], pins)
  if x < 84 or x > 137 {
    expect dragged is :draw(_) and meaning_of([(x, 100)], pins) is :add_pin(_)
  } else {
    pin = spot(if x <= 110 { 100 } else { 121 }, 100)
    expect dragged == :move_pin(pin, spot(500, 500))
    expect meaning_of([(x, 100), (x + 5, 105)], pins) == :pull_pin(pin)
  }
}

test "a pin lands where it's let go, however small the last step, or the whole move" {
  pins = [(100, 100)]
  expect meaning_of([(100, 100), (500, 500), (501, 499)], pins)
    == :move_pin(spot(100, 100), spot(501, 499))
  expect meaning_of([(100, 100), (500, 500), (102, 100)], pins)
    == :move_pin(spot(100, 100), spot(102, 100))
}

test "a pin that's dragged out over the margin isn't pulled" {
  x = each(975, 980)
  expect meaning_of([(x, 500), (1100, 500)], [(x, 500)]) == :move_pin(spot(x, 500), spot(980, 500))
}

test "a pin is let go on another just where a tap would pull that one, unless it's back at home" {
  pins = [(100, 100), (110, 100), (980, 300)]
  for (end, landing) in [
    ((126, 100), spot(110, 100)),
    ((127, 100), spot(127, 100)),
    ((1100, 310), spot(980, 300)),
    ((100, 100), spot(100, 100)),
  ] {
    expect meaning_of([(100, 100), (500, 500), end], pins) == :move_pin(spot(100, 100), landing)
  }
}
