// Ready-made drawings. Each seed gives a different one of its kind.
import math { pi, tau }
import random { Rng }
import ./geometry { Point, distance, polar, sheet_size }
import ./labyrinth
import ./session { Change, Cue }
import ./spot { Spot }
import ./symmetry { Stroke }

pub table Example | label: Str {
  surf            | "Surf"
  labyrinth       | "Labyrinth"
  spiral          | "Spiral"
  knot            | "Knot"
  nest            | "Nest"
  snare           | "Snare"
}

pub fn Example.cues(self, seed: Int) -> List<Cue> {
  var rng = random.new(seed)
  changes: List<Change> = match self {
    :surf => [stroke(surf(edit rng))]
    :labyrinth => [stroke(labyrinth.outline(edit rng))]
    :spiral => [stroke(spiral(edit rng))]
    :knot => [stroke(knot(edit rng))]
    :nest => nest(edit rng)
    :snare => snare(edit rng)
  }

  changes.map(change => Cue { tick: 0, change })
}

// The drawings are worked out round the origin, and moved to the middle of the sheet here.
fn centered(at: Point) -> Spot { Spot.nearest(at + sheet_size / 2.0) }

fn stroke(outline: [Point]) -> Change { :draw(Stroke { line: outline.map(centered) }) }

fn round_once(count: Int, at_angle: fn(F64) -> Point) -> List<Point> {
  List.filled_by(count, i => at_angle(tau * F64(i) / F64(count)))
}

// A circle that's stirred at points round its edge, as in marbling. Stirring never makes a
// crossing.
fn surf(edit rng: Rng) -> List<Point> {
  count = rng.between(5, 7)
  var outline = round_once(1600, angle => polar(320.0, angle))
  for center in round_once(count, angle => polar(320.0, angle - pi / 2.0)) {
    (reach, twist) = (192.0 + 10.0 * rng.float(), 6.4 + 2.0 * rng.float())
    outline = outline.map(at => stirred(at, center, reach, twist))
  }

  outline
}

fn stirred(at: Point, center: Point, reach: F64, twist: F64) -> Point {
  nearness = max(1.0 - distance(at, center) / reach, 0.0)
  center + (at - center).rotate(polar(1.0, twist * nearness * nearness * (3.0 - 2.0 * nearness)))
}

// Arms that wind out from a round middle.
fn spiral(edit rng: Rng) -> List<Point> {
  arms = F64(rng.between(2, 3))
  turn = tau * rng.float()
  round_once(1200, angle => {
    radius = 300.0 - 165.0 * ((0.97 * (arms * angle).cos()).asin() / 0.97.asin())
    polar(radius, angle + turn + radius / (24.0 * arms))
  })
}

// One line that crosses itself many times.
fn knot(edit rng: Rng) -> List<Point> {
  lobes = F64(rng.choice([4, 5, 7]) else 5)
  round_once(720, angle => polar(320.0 + 140.0 * (lobes * angle).cos(), 3.0 * angle - pi / 2.0))
}

fn flower(radius: F64, depth: F64, petals: Int, turn: F64) -> List<Point> {
  round_once(360, angle => polar(radius + depth * (F64(petals) * angle).cos(), angle + turn))
}

fn nest(edit rng: Rng) -> List<Change> {
  [
    stroke(flower(420.0, 45.0, rng.between(9, 13), rng.float())),
    stroke(flower(275.0, 55.0, rng.between(6, 8), rng.float())),
    stroke(flower(130.0, 50.0, rng.between(3, 5), rng.float())),
  ]
}

// A flower with a pin in each petal, and another in each bay.
fn snare(edit rng: Rng) -> List<Change> {
  petals = rng.between(5, 7)
  var changes: List<Change> = [stroke(flower(295.0, 175.0, petals, -pi / 2.0))]
  for i in 0..2 * petals {
    radius = if i % 2 == 0 { 255.0 } else { 145.0 }
    changes.push(:add_pin(centered(polar(radius, pi * F64(i) / F64(petals) - pi / 2.0))))
  }

  changes
}
