// Writes SVG path data.
import ./geometry { Point }

pub fn pair(at: Point) -> Text { "{at.x.to_fixed(1)},{at.y.to_fixed(1)}" }

pub fn open_path(points: [Point]) -> Text {
  if points.is_empty() { "" } else { "M" + points.map(pair).join(" ") }
}

pub fn closed_path(points: [Point]) -> Text {
  if points.is_empty() { "" } else { open_path(points) + "Z" }
}
