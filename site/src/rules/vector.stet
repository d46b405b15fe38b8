// Positions and runs on the chart, in thousandths of a nautical mile. As on a screen, x grows to
// the east and y to the south.
import json { Json }
import ./bearing { Bearing }

pub const mile = 1000.0

pub data Vector { x: F64 = 0.0, y: F64 = 0.0 }
pub Vector is vector
pub Vector is Json

// A run of this length, at an angle in degrees clockwise from north.
pub fn polar(degrees: F64, length: F64) -> Vector {
  Vector { x: degrees.to_radians().sin(), y: -degrees.to_radians().cos() } * length
}

pub fn Vector.length(self) -> F64 { @dot(self).sqrt() }
pub fn Vector.distance_to(self, other: Vector) -> F64 { (other - self).length() }
pub fn Vector.degrees(self) -> F64 { @x.atan2(-@y).to_degrees() }
pub fn Vector.bearing(self) -> Bearing { bearing.nearest(@degrees()) }
pub fn Vector.dot(self, other: Vector) -> F64 { @x * other.x + @y * other.y }

// This is positive if `other` points to starboard of this one.
pub fn Vector.cross(self, other: Vector) -> F64 { @x * other.y - @y * other.x }

pub fn Vector.toward(self, other: Vector, share: F64) -> Vector { self + (other - self) * share }

// A line through two points. A share along it is 0 at the first, and 1 at the second.
pub data Line { from: Vector, to: Vector }
pub Line is Json

pub fn Line.run(self) -> Vector { @to - @from }
pub fn Line.at(self, share: F64) -> Vector { @from.toward(@to, share) }

// The share at which another line cuts this one, if both are extended. Parallel lines have none.
pub fn Line.cut_by(self, other: Line) -> F64? {
  slant = @run().cross(other.run())

  // Rounding leaves parallel lines a slant that grows with their lengths.
  if slant.abs() <= 1e-9 * @run().length() * other.run().length() { return none }
  (other.from - @from).cross(other.run()) / slant
}

// The distance to a point from the nearest place between the line's ends.
pub fn Line.distance_to(self, point: Vector) -> F64 {
  run = @run()
  share = if run.dot(run) == 0.0 { 0.0 } else { (point - @from).dot(run) / run.dot(run) }
  @at(share.clamp(0.0, 1.0)).distance_to(point)
}
