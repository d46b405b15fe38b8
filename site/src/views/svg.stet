// The text of SVG paths and transforms. The drawing uses the chart's own units.
import ../rules/geometry { Outline, Point }
import ../rules/vector { Line, Vector }

pub fn through(points: [Point]) -> Text { "M" + points.map(it => "{it.x} {it.y}").join(" L") }

pub fn shapes(outlines: [Outline]) -> Text {
  outlines.map(it => through(it.corners) + " Z").join(" ")
}

pub fn strokes(lines: [Line]) -> Text {
  lines.map(it => through([Point.nearest(it.from), Point.nearest(it.to)])).join(" ")
}

// Puts a drawing's origin at `position`, and turns it clockwise.
pub fn placed(position: Vector, degrees: F64 = 0.0) -> Text {
  point = Point.nearest(position)
  "translate({point.x} {point.y}) rotate({degrees.round_to(2)})"
}
