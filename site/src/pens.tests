import random
import ./geometry { point }
import ./helpers { circle, distance_to }

type Offset = Int where -20 <= it <= 20

test "a bead in the open goes where it likes, as far as its leash" {
  pen = Pen { home: point(100.0, 100.0), fences: [] }
  expect pen.confine(pen.home, point(101.0, 102.0)) == point(101.0, 102.0)
  expect pen.confine(pen.home, point(100.0, 116.0)) == point(100.0, 104.0)
}

test "a bead slides along a fence" {
  pen = Pen { home: point(0.0, 0.0), fences: [Fence { facing: point(1.0, 0.0), limit: 1.0 }] }
  expect pen.confine(pen.home, point(3.0, 2.0)) == point(1.0, 2.0)
  expect pen.allows(point(1.0, 2.0)) and not pen.allows(point(1.1, 2.0))
}

test "a bead that's sliding along one fence goes on until it meets another" {
  slanted = point(1.0, 1.0).normalize_or_zero()
  fences = [
    Fence { facing: point(0.0, -1.0), limit: 0.0 },
    Fence { facing: slanted, limit: slanted.x },
  ]
  pen = Pen { home: point(0.0, 0.0), fences }
  expect distance(pen.confine(pen.home, point(3.0, -1.0)), point(1.0, 0.0)) < 1e-6
}

test "a bead never gets through any of its fences" (
  facings: List<(Offset, Offset)>,
  x: Offset,
  y: Offset,
) {
  fences = facings.map(((dx, dy)) => Fence {
    facing: point(F64(dx), F64(dy)).normalize_or_zero(),
    limit: 0.5,
  })

  pen = Pen { home: point(0.0, 0.0), fences }
  reached = pen.confine(pen.home, point(F64(x), F64(y)))
  expect fences.all(fence => fence.overshoot(reached) <= 1e-8) and reached.length() <= 4.0001
}

test "a survey finds which bodies are pressed against a pin or each other" {
  bodies = [circle(300.0, 300.0, 100.0), circle(300.0, 300.0, 109.0), circle(700.0, 700.0, 100.0)]
  found = survey(bodies, [point(700.0, 790.0), point(300.0, 300.0)])
  expect found.map(it => (it.touches_pin, it.touches_serpent))
    == [(false, true), (false, true), (true, false)]
}

test "a survey finds just what measuring every bead, edge and pin finds" {
  var rng = random.new(each(0..40))

  // Two rings and a pin, each within 2 mm of being pressed against the next, anywhere on the sheet.
  (x, y) = (160.0 + 680.0 * rng.float(), 160.0 + 680.0 * rng.float())
  radius = 40.0 + 60.0 * rng.float()
  outer = radius + 7.5 + 4.0 * rng.float()
  bodies = [circle(x, y, radius), circle(x, y, outer)]
  pin = point(x, y) + geometry.polar(outer + 9.5 + 4.0 * rng.float(), 7.0 * rng.float())

  are_pressed = bodies[0].any(at => distance_to(bodies[1], at) < 9.5)
    or bodies[1].any(at => distance_to(bodies[0], at) < 9.5)
  expect survey(bodies, [pin]).map(it => (it.touches_pin, it.touches_serpent))
    == [(false, are_pressed), (distance_to(bodies[1], pin) < 11.5, are_pressed)]
}

test "a smooth body with nothing near it needs no fences" {
  expect survey([circle(300.0, 300.0, 100.0)], [])[0].pens.all(pen => pen.fences.is_empty())
}

pub fn count_fences(surroundings: Surroundings) -> Int {
  surroundings.pens.sum(pen => pen.fences.size)
}
