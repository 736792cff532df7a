import ./geometry { point }

fn outline_with_side(side: F64) -> List<Point> {
  [point(0.0, 0.0), point(side, 0.0), point(side, side), point(0.0, side)]
}

test "an outline that isn't shorter is left out, and leaves no gap in the numbers" {
  var skins = Skins(outline_with_side(100.0))
  for side in [90.0, 90.0, 95.0, 89.9, F64.nan(), 50.0] {
    skins.shed(outline_with_side(side), [0.0, 0.0, 0.0, 0.0])
  }

  expect skins.all.map(skin => (skin.number, skin.length)) == [(1, 400.0), (2, 360.0), (3, 200.0)]
}
