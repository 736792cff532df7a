import random
import ./geometry { point }
import ./helpers {
  are_simple_and_apart, box, circle, distance_to, encloses, has_areas, polygon, turns_round,
}
import ./spot { Spot }

// How far an area may be out, since the grid cuts corners.
const leeway = 0.03

test "a simple stroke gives one loop of its own shape, whichever way it was drawn" {
  for stroke in [circle(500.0, 400.0, 200.0), circle(500.0, 400.0, 200.0).reversed()] {
    [outline] = untangle([stroke], []) else panic("there should be one loop")
    expect outline.all(at => geometry.distance(at, point(500.0, 400.0)).is_near(200.0, 1.5))
  }
}

test "a figure of eight gives its two lobes, the larger first" {
  lobes = untangle([polygon([(100, 400), (700, 700), (700, 300), (100, 600)])], [])
  expect has_areas(lobes, [800.0, 200.0], tolerance: leeway)
  expect encloses(lobes[0], point(600.0, 500.0)) and encloses(lobes[1], point(150.0, 500.0))
}

test "a five-pointed star gives its outline, with a pentagon nested inside" {
  star = polygon([(500, 100), (735, 824), (120, 376), (880, 376), (265, 824)])
  expect has_areas(untangle([star], []), [1796.0, 555.0], tolerance: leeway)
}

test "a stroke that goes round twice on the same line gives two nested loops" {
  twice = untangle([box(200, 200, 800, 800) + box(200, 200, 800, 800)], [])
  expect has_areas(twice, [3600.0, 3540.0], tolerance: leeway) and are_simple_and_apart(twice)
}

test "a stroke that goes round and round gives a loop for each of its first eight turns" {
  turns = each(7, 8, 9, 12)
  squares = List.filled_by(turns, i => box(100 + 25 * i, 100 + 25 * i, 900 - 25 * i, 900 - 25 * i))
  outlines = untangle([squares.flat_map(square => square + [square[0]])], [])
  expect has_areas(
    outlines,
    squares[..min(turns, 8)].map(square => area(square) / 100.0),
    tolerance: leeway,
  )
}

test "turns that retrace the very same line give only three loops" {
  stroke = List.filled(each(3, 4, 9), box(200, 200, 800, 800)).flat_map(square => square)
  expect untangle([stroke], []).size == 3
}

test "a loop of 6 cm² is kept, and one that's a cell shorter is dropped" {
  [sliver] = untangle([box(100, 100, 233, 105)], []) else panic("there should be one loop")
  expect 600.0 <= area(sliver) < 612.5
  expect untangle([box(100, 100, 230, 105)], []).is_empty()
}

test "a loop 12 cm long is kept, and one that's a cell narrower is dropped" {
  [speck] = untangle([box(100, 100, 135, 130)], []) else panic("there should be one loop")
  expect 120.0 <= perimeter(speck) < 125.0
  expect untangle([box(100, 100, 133, 130)], []).is_empty()
}

test "nothing comes of a dot, a line, a speck or a stroke that's retraced backward" {
  there = box(200, 200, 800, 800)
  for stroke in [
    polygon([]),
    polygon([(5, 5)]),
    polygon([(5, 5), (900, 700)]),
    box(50, 50, 70, 70),
    there + there.reversed(),
  ] {
    expect untangle([stroke], []).is_empty()
  }
}

test "a stroke round a serpent or inside one is left whole" {
  serpent = box(300, 300, 700, 700)
  expect has_areas(untangle([box(200, 200, 800, 800)], [serpent]), [3600.0], tolerance: leeway)
  expect has_areas(untangle([box(400, 400, 600, 600)], [serpent]), [400.0], tolerance: leeway)
}

test "a stroke across a serpent is cut in two by it" {
  serpent = box(100, 100, 400, 900)
  pieces = untangle([box(200, 300, 900, 700)], [serpent])
  expect has_areas(pieces, [1960.0, 770.0], tolerance: leeway)
    and are_simple_and_apart(pieces + [serpent])
}

test "a stroke that's close round a serpent hatches no second loop between them" {
  expect has_areas(
    untangle([box(288, 288, 712, 712)], [box(300, 300, 700, 700)]),
    [1800.0],
    tolerance: leeway,
  )
}

// It has five bays, each 6 cm wide and 50 deep, and fills the square from 200 to 860.
fn comb() -> List<Point> {
  teeth = List
    .filled_by(5, i => 200 + 120 * i)
    .flat_map(left => polygon([(left, 200), (left + 60, 200), (left + 60, 700), (left + 120, 700)]))
  teeth + polygon([(800, 200), (860, 200), (860, 860), (200, 860)])
}

test "a stroke across a mazy serpent loses no piece for being mostly walled by it" {
  pieces = untangle([box(100, 220, 960, 960)], [comb()])
  for bay in 0..5 {
    expect pieces.any(piece => encloses(piece, point(F64(290 + 120 * bay), 450.0)))
  }
}

test "near a serpent or across it, each open place in a plain stroke is in just one new loop" {
  var rng = random.new(each(0..40))

  // Each side is up to 6 cm inside the comb's square, or up to 4 cm outside it.
  [left, top, right, bottom] = List.filled_by(4, _ => rng.between(-60, 40)) else panic("four")
  stroke = box(200 - left, 200 - top, 860 + right, 860 + bottom)
  outlines = untangle([stroke], [comb()])
  for i in 0..900 {
    at = point(F64(20 + 30 * (i % 30)), F64(20 + 30 * (i / 30)))
    if distance_to(stroke, at) < 25.0 or distance_to(comb(), at) < 25.0 { continue }
    loops = outlines.count(outline => encloses(outline, at))
    if not encloses(stroke, at) {
      expect loops == 0
    } else if encloses(comb(), at) or top > 0 {
      // A serpent's inside, or a bay, may be walled off from the stroke, and is then no piece of
      // it.
      expect loops <= 1
    } else {
      expect loops == 1
    }
  }
}

test "a stroke that keeps 17 mm or more outside a serpent is the only loop that hatches" {
  gap = F64(each(17..30))
  (radius, off_center) = each((200.0, 0.0), (80.0, 0.0), (200.0, 30.0), (80.0, 150.0))
  stroke = circle(500.0 + off_center, 500.0, radius + off_center + gap)
  expect has_areas(
    untangle([stroke], [circle(500.0, 500.0, radius)]),
    [area(stroke) / 100.0],
    tolerance: leeway,
  )
}

test "any stroke gives simple loops that keep apart" (corners: List<Spot>) {
  serpent = circle(400.0, 450.0, 250.0)
  stroke = corners.map(spot => spot.point())
  expect are_simple_and_apart(untangle([stroke], [serpent]) + [serpent])
}

test "a furious scribble gives simple loops that keep apart" {
  seed = each(1..=6)
  var rng = random.new(seed)
  stroke = List.filled_by(20 * seed, _ => point(1000.0 * rng.float(), 1000.0 * rng.float()))
  outlines = untangle([stroke], [])
  expect outlines.size >= 5 and are_simple_and_apart(outlines)
}

test "a scribble's loops keep to its line, and go round each open place as often as it does" {
  seed = each(0..20)
  var rng = random.new(seed)
  stroke =
    List.filled_by(4 + seed, _ => point(20.0 + 960.0 * rng.float(), 20.0 + 960.0 * rng.float()))
  outlines = untangle([stroke], [])
  expect outlines.all(outline => outline.all(at => distance_to(stroke, at) < 15.0))
  for i in 0..900 {
    at = point(F64(15 + 33 * (i % 30)), F64(15 + 33 * (i / 30)))
    if distance_to(stroke, at) < 30.0 { continue }

    // A place in a hole has that hole's loop round it, and also the loop that the hole is in.
    spare = outlines.count(outline => encloses(outline, at)) - turns_round(stroke, at).abs()
    expect spare >= 0 and spare % 2 == 0
  }
}
