// Bearings, in whole degrees clockwise from north, and the corrections between them.

pub type Bearing = Int where 0 <= it <= 359

// How far a compass's north lies from true north. East is positive, and west is negative.
pub type Correction = Int where -90 <= it <= 90

pub fn wrap(degrees: Int) -> Bearing {
  claim (degrees - result) % 360 == 0

  degrees.floor_mod(360)
}

// Rounding comes before wrapping, so that 359.6° becomes 000° and never 360°.
pub fn nearest(degrees: F64) -> Bearing {
  claim if degrees.abs() <= 1e6 {
    any whole: Int { rounds_to(degrees, whole) and (whole - result) % 360 == 0 }
  }

  whole = degrees.round().to_int() else panic("an angle isn't finite")
  prove if degrees.abs() <= 1e6 { rounds_to(degrees, whole) }
  wrap(whole)
}

// The billionth allows for the rounding of this subtraction itself.
spec fn rounds_to(degrees: F64, whole: Int) -> Bool { (F64(whole) - degrees).abs() <= 0.500000001 }

pub fn reciprocal(bearing: Bearing) -> Bearing {
  claim (result - bearing).abs() == 180

  wrap(bearing + 180)
}

// The shorter turn from one bearing to another. It's positive to starboard.
pub fn turn(from: Bearing, to: Bearing) -> Int {
  claim -180 < result <= 180
  claim (from + result - to) % 360 == 0

  clockwise = wrap(to - from)
  if clockwise > 180 { clockwise - 360 } else { clockwise }
}

// The angle between two bearings, which goes through north if that way is shorter.
pub fn gap(a: Bearing, b: Bearing) -> Int {
  claim result == min((a - b).abs(), 360 - (a - b).abs())

  turn(a, b).abs()
}

// From compass to true, add east.
pub fn to_true(compass: Bearing, correction: Correction) -> Bearing {
  claim turn(compass, result) == correction

  wrap(compass + correction)
}

pub fn to_compass(true_bearing: Bearing, correction: Correction) -> Bearing {
  claim to_true(result, correction) == true_bearing

  wrap(true_bearing - correction)
}
