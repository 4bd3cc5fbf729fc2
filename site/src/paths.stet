// Shapes as SVG path data. Paths can be joined, so thousands of shapes need only a few elements.
import ./geometry { Point }

pub fn points(corners: [Point]) -> Text { corners.map(point => "{point.x},{point.y}").join(" ") }
pub fn line(corners: [Point]) -> Text { "M{points(corners)}" }
pub fn polygon(corners: [Point]) -> Text { "{line(corners)}Z" }

pub fn disc(middle: Point, radius: Int) -> Text {
  arc = "a{radius},{radius} 0 1 0"
  "M{middle.x - radius},{middle.y}{arc} {2 * radius},0{arc} {-2 * radius},0"
}

expect polygon([Point {}, Point { x: 4 }, Point { x: 4, y: -3 }]) == "M0,0 4,0 4,-3Z"
