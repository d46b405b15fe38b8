// The extent of the chart, and its latitude and longitude.
import ../rules/geometry { Point }
import ../rules/vector { Vector, mile }

pub const width = 12_000.0
pub const height = 9_000.0
pub const middle = Vector { x: width / 2.0, y: height / 2.0 }

// The paper goes on beyond the charted area by this much, to carry the scales.
pub const margin = 520.0
pub const paper_width = width + 2.0 * margin
pub const paper_height = height + 2.0 * margin

// Every chart covers the same patch of ocean, from 51°15′N to 24′N and from 19°40′W to 20.8′W.
// There, a minute of longitude is five eighths of a mile.
pub const degrees_north = 51
pub const degrees_west = 19
pub const top_minutes = 24.0
pub const left_minutes = 40.0
pub const longitude_minute = 625.0

pub fn latitude_minutes(point: Point) -> F64 { top_minutes - F64(point.y) / mile }
pub fn longitude_minutes(point: Point) -> F64 { left_minutes - F64(point.x) / longitude_minute }

// The point with these minutes of latitude and longitude, if it's on the chart.
pub fn point_at(latitude: F64, longitude: F64) -> Point? {
  x = ((left_minutes - longitude) * longitude_minute).round()
  y = ((top_minutes - latitude) * mile).round()
  if holds(Vector { x, y }) { Point.nearest(Vector { x, y }) } else { none }
}

// Whether a position is on the chart, and at least `inset` from its edges.
pub fn holds(position: Vector, inset: F64 = 0.0) -> Bool {
  inset <= position.x <= width - inset and inset <= position.y <= height - inset
}

pub fn keep_on(position: Vector, inset: F64 = 0.0) -> Vector {
  Vector { x: position.x.clamp(inset, width - inset), y: position.y.clamp(inset, height - inset) }
}
