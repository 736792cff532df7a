import math { tau }
import ./geometry { area, perimeter, point }
import ./helpers { circle, encloses, polygon }
import ./pens { survey }

fn after_ticks(outline: [Point], ticks: Int) -> Body {
  var body = Body(outline)
  for _ in 0..ticks { _ = body.shorten(survey([body.beads], [])[0].pens, 3) }
  body
}

test "a circle shrinks as the theory says, with r² falling by twice the time" {
  var body = after_ticks(circle(500.0, 500.0, 200.0), 500)
  expect body.beads.all(at => distance(at, point(500.0, 500.0)).is_near(100.0, 0.5))
  expect body.take_travels().all(travel => travel.abs().is_near(100.0, 1.0))
  expect body.take_travels().all(travel => travel == 0.0)
}

test "the sharp ends of an ellipse move faster than its sides" {
  ellipse = circle(0.0, 0.0, 150.0).map(at => point(500.0 + 2.0 * at.x, 500.0 + at.y))
  beads = after_ticks(ellipse, 5).beads

  // The curvatures are 300/150² and 150/300², and the time is 150.
  expect (800.0 - (beads.map(at => at.x).max() else 0.0)).is_near(2.0, 0.1)
  expect (650.0 - (beads.map(at => at.y).max() else 0.0)).is_near(0.25, 0.02)
}

const horseshoe = [
  (200, 200), (400, 200), (400, 600), (500, 600), (500, 200), (700, 200), (700, 800), (200, 800),
]

test "any shape loses area at the same rate, and its bays fill in" {
  start = after_ticks(polygon(horseshoe), 10).beads
  later = after_ticks(start, 300).beads
  expect (area(start) - area(later)).is_near(tau * 9000.0, 600.0)
  expect not encloses(start, point(450.0, 500.0)) and encloses(later, point(450.0, 500.0))
}

test "a horseshoe ends up round" {
  beads = after_ticks(polygon(horseshoe), 1330).beads
  expect area(beads) > 5000.0
  expect (perimeter(beads).powi(2) / (2.0 * tau * area(beads))).is_near(1.0, 0.01)
}

test "a body that was settling round pins flows at the usual rate once they've gone" {
  pins = circle(500.0, 500.0, 296.0)
  var body = Body(circle(500.0, 500.0, 300.0))
  for _ in 0..20 { _ = body.shorten(survey([body.beads], pins)[0].pens, 3) }
  expect body.is_settling

  for _ in 0..5 { _ = body.shorten(survey([body.beads], [])[0].pens, 3) }
  expect not body.is_settling
}
