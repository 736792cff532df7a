// A place on the sheet, as it's recorded.
import ./geometry { Point, point }

// A whole number of millimeters, leaving a margin for the width of a body.
pub type Coordinate = Int where 20 <= it <= 980

pub data Spot { x: Coordinate, y: Coordinate }

pub fn Spot.nearest(at: Point) -> Spot {
  Spot { x: at.x.round().to_int_clamped(20, 980), y: at.y.round().to_int_clamped(20, 980) }
}

pub fn Spot.point(self) -> Point { point(F64(@x), F64(@y)) }
