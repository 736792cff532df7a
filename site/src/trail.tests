import ./geometry { point }

test "a tap pulls the nearest pin in reach, and otherwise adds one" {
  var sheet = Sheet()
  sheet.add_pin(point(100.0, 100.0))
  sheet.add_pin(point(120.0, 100.0))
  expect Trail(point(112.0, 100.0), 8.0).meaning(sheet) == :pull_pin(Spot { x: 120, y: 100 })
  expect Trail(point(140.0, 100.0), 8.0).meaning(sheet) == :add_pin(Spot { x: 140, y: 100 })
}

test "a wobbly tap is a tap, but a loop that ends where it began isn't" {
  var trail = Trail(point(100.0, 100.0), 8.0)
  trail.extend(point(105.0, 104.0))
  expect trail.is_tap()
  trail.extend(point(300.0, 100.0))
  trail.extend(point(100.0, 100.0))
  expect not trail.is_tap()
}

test "a stroke that leaves the sheet runs along its margin" {
  var trail = Trail(point(100.0, 100.0), 8.0)
  trail.extend(point(-500.0, 2000.0))
  trail.extend(point(-600.0, 2100.0))
  expect trail.spots == [Spot { x: 100, y: 100 }, Spot { x: 20, y: 980 }]
}

test "only a corner snaps, and one at the margin stays on the sheet" {
  var trail = Trail(point(212.0, 213.0), 8.0)
  trail.extend(point(216.0, 213.0))
  expect trail.piece(false) == [Spot { x: 212, y: 213 }]
  expect trail.piece(true) == [Spot { x: 200, y: 225 }]
  trail.extend(point(303.0, 213.0))
  expect trail.piece(true) == trail.spots
  expect Trail(point(0.0, 1000.0), 8.0).piece(true) == [Spot { x: 25, y: 975 }]
}
