// The copies that symmetry makes of a line, and how they're joined up.
import math { tau }
import ./geometry { Point, distance, next_index, polar, sheet_middle }
import ./spot { Spot }

// The names are written in links.
pub table Symmetry | label: Str | copies: Int {
  off              | "Off"      | 1
  mirror           | "Mirror"   | 2
  fold2            | "2-fold"   | 2
  fold3            | "3-fold"   | 3
  fold4            | "4-fold"   | 4
  fold5            | "5-fold"   | 5
  fold6            | "6-fold"   | 6
  fold7            | "7-fold"   | 7
  fold8            | "8-fold"   | 8
  fold9            | "9-fold"   | 9
  fold10           | "10-fold"  | 10
  fold11           | "11-fold"  | 11
  fold12           | "12-fold"  | 12
}

// The largest circle that stays on the sheet as it turns.
pub const rim_radius = 480.0

// A line that ends this near its start is a loop by itself.
const closing_gap = 40.0

pub fn Symmetry.has_turns(self) -> Bool { self is not (:off | :mirror) }

// Where a spot counts as being, measured from the middle.
fn Symmetry.offset(self, spot: Spot) -> Point {
  offset = spot.point() - sheet_middle
  length = offset.length()
  if @has_turns() and length > rim_radius { offset * (rim_radius / length) } else { offset }
}

// Copies are numbered clockwise from 0, which is the line itself. Each is worked out from the line,
// and not from the copy before, so it's rounded only once.
pub fn Symmetry.copy_of(self, line: [Spot], number: Int) -> List<Spot> {
  claim result.size == line.size
  claim if self == :mirror and number == 1 {
    every i, spot in line { result[i].x - 500 == 500 - spot.x and result[i].y == spot.y }
  }

  if @has_turns() {
    turn = polar(1.0, tau * F64(number) / F64(@copies))
    return line.map(spot => Spot.nearest(sheet_middle + @offset(spot).rotate(turn)))
  }

  if number == 0 { line } else { line.map(spot => Spot { x: 1000 - spot.x, y: spot.y }) }
}

// A line as it was drawn, and the symmetry that it was drawn with.
pub data Stroke { line: List<Spot>, symmetry: Symmetry = :off }

// The closed outlines that the stroke stands for: one for each copy, or one that joins them all.
pub fn Stroke.outlines(self) -> List<List<Point>> {
  copies = @copies_in_order().map(line => line.map(spot => spot.point()))
  if @closes_on_itself() { copies } else { [copies.flat_map(line => line)] }
}

// The straight lines that the outlines have besides the copies. They depend only on the line's two
// ends, and with just those, every second edge is a join.
pub fn Stroke.joins(self) -> List<(Point, Point)> {
  (start, end) = @ends() else return []
  Stroke { line: [start, end], symmetry: @symmetry }.outlines().flat_map(outline => {
    List.filled_by(outline.size / 2, i => {
      (outline[2 * i + 1], outline[next_index(2 * i + 1, outline.size)])
    })
  })
}

fn Stroke.ends(self) -> (Spot, Spot)? { (try @line.first(), try @line.last()) }

fn Stroke.closes_on_itself(self) -> Bool {
  (start, end) = @ends() else return true
  distance(@symmetry.offset(start), @symmetry.offset(end)) <= closing_gap
}

// Each copy's end leads to the next one's start. A mirror image runs backward, which also has it go
// round the same way as the line.
fn Stroke.copies_in_order(self) -> List<List<Spot>> {
  if @symmetry == :mirror { return [@line, @symmetry.copy_of(@line, 1).reversed()] }
  count = @symmetry.copies
  is_clockwise = @leads_clockwise()
  List.filled_by(count, i => {
    @symmetry.copy_of(@line, if is_clockwise { i } else { (count - i) % count })
  })
}

// The nearer neighbor is the one on the side that the line ends on, seen from the middle. Moving in
// to the rim doesn't change the side, so it's found from whole numbers, and a tie is exact.
fn Stroke.leads_clockwise(self) -> Bool {
  (start, end) = @ends() else return true
  (start.point() - sheet_middle).cross(end.point() - sheet_middle) >= 0.0
}
