// Writes SVG path data.
import ./geometry { Point }

pub fn pair(at: Point) -> Text { "{at.x.to_fixed(1)},{at.y.to_fixed(1)}" }

pub fn open_path(points: [Point]) -> Text {
  if points.is_empty() { "" } else { "M" + points.map(pair).join(" ") }
}

pub fn closed_path(points: [Point]) -> Text {
  if points.is_empty() { "" } else { open_path(points) + "Z" }
}

pub fn circle_path(middle: Point, radius: F64) -> Text {
  arc = "a{radius.to_fixed(1)} {radius.to_fixed(1)} 0 1 0"
  across = (2.0 * radius).to_fixed(1)
  "M{pair(middle)}m-{radius.to_fixed(1)} 0{arc} {across} 0{arc} -{across} 0"
}
