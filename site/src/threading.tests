import random
import ./geometry { area, point, signed_area }
import ./helpers { are_simple_and_apart, box, circle, distance_to, encloses }
import ./region { Region }
import ./symmetry { Symmetry }

test "an outline keeps to its stroke, but for cutting its corners" {
  symmetry = each(Symmetry.mirror, Symmetry.fold2, Symmetry.fold4)
  line = each(box(300, 300, 700, 700), circle(500.0, 500.0, 400.0))
  wheel = Wheel(symmetry, [line])
  windings = wheel.winding_numbers([line])
  [gates] = wheel.borders(Region { cells: windings.map(it => it != 0) }) else panic("one border")
  outline = threaded(wheel, gates, windings, wheel.distances([line], 3.0))
  expect signed_area(outline).is_near(area(line), 0.002 * area(line))
  expect outline.count(at => distance_to(line, at) > 0.45) <= 8
}

test "any cells at all give simple outlines that keep apart, with those cells inside" {
  set_time_limit(120s)
  seed = each(0..39)
  var rng = random.new(seed)
  wheel = Wheel(Symmetry.all[seed % 13], [[point(500.0, 450.0)]])
  count = wheel.cell_count()
  is_clear =
    List.filled_by(count, cell => distance(wheel.position(cell), point(500.0, 500.0)) < 50.0)
  outer = Region { cells: is_clear.map(it => it and rng.below(100) < 50 + 20 * (seed / 13)) }
  inner = wheel.inner_part(outer, cell => is_clear[cell] and rng.below(4) > 0)
  windings = List.filled_by(count, _ => rng.below(3))
  gaps = List.filled_by(count, _ => [0.0, 3.0, 3.0 * rng.float()][rng.below(3)])
  outlines = [outer, inner].map(region => {
    wheel.borders(region).map(gates => threaded(wheel, gates, windings, gaps))
  })

  expect are_simple_and_apart(outlines[0] + outlines[1])
  for gate in wheel.borders(outer).flat_map(gates => gates) {
    depths = [gate.inside, gate.outside].map(cell => {
      outlines[0].count(it => encloses(it, wheel.position(cell)))
    })

    expect depths[0] % 2 == 1 and depths[1] % 2 == 0
  }
}
