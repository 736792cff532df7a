import random
import ./geometry { point, polar }
import ./helpers { are_simple_and_apart }
import ./pens { count_fences, survey }
import ./sheet { Sheet, draw_line }
import ./sheet_helpers { living_bodies }
import ./spot { Spot }

// A stroke round the middle of the sheet, with 120 points to a turn, in whole millimeters.
fn round_and_round(turns: Int, radius_at: fn(F64) -> F64) -> List<Point> {
  List.filled_by(120 * turns, i => {
    angle = tau * F64(i) / 120.0
    Spot.nearest(point(500.0, 500.0) + polar(radius_at(angle), angle)).point()
  })
}

// A test's clock is simulated, so this counts the work that three serpents take to end up tiny.
// That's each step of each bead, and a fence costs about half as much again.
fn work_of_three(strokes: [List<Point>]) -> Int {
  var sheet = Sheet(), work = 0
  for stroke in strokes { draw_line(edit sheet, stroke, :steadily) }
  for tick in 0..2000 {
    bodies = living_bodies(sheet)
    if tick % 5 == 0 { expect are_simple_and_apart(bodies) }
    for i, surroundings in survey(bodies, []) {
      work += sheet.serpents[i].steps * (bodies[i].size + count_fences(surroundings) / 2)
    }

    sheet.tick()
  }

  expect sheet.serpents.map(it => it.phase) == [:tiny, :tiny, :tiny]
  work
}

test "a circle drawn three times round takes under ten times the work of three that are apart" {
  set_time_limit(300s)
  apart = [300.0, 240.0, 180.0].map(radius => round_and_round(1, _ => radius))
  expect work_of_three([round_and_round(3, _ => 300.0)]) < 10 * work_of_three(apart)
}

test "any rounded shape drawn three times round takes under ten times the work of three apart" {
  set_time_limit(300s)
  seed = each(0..6)
  var rng = random.new(seed)
  (radius, depth, lobes) = (170.0 + 50.0 * rng.float(), 12.0 * rng.float(), F64(rng.below(4)))
  shake = F64(seed)
  sketch = round_and_round(
    3,
    angle => radius + depth * (lobes * angle).cos() + shake * (1.37 * angle).sin(),
  )
  apart = [1.0, 0.8, 0.6].map(
    scale => round_and_round(1, angle => scale * (radius + depth * (lobes * angle).cos()))
  )
  expect work_of_three([sketch]) < 10 * work_of_three(apart)
}
