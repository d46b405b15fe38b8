// How near an answer has to be to worked figures, whether those are the right ones or a slip's.
import ./bearing
import ./geometry { Point }
import ./navigation { Minutes, Order }
import ./problem { Answer }

pub const heading_tolerance = 2

// This is a fifth of a mile.
pub const position_tolerance = 200

pub fn agrees(given: Answer, worked: Answer) -> Bool {
  claim result == is_within_tolerance(given, worked)

  match (given, worked) {
    (:position(a), :position(b)) => positions_agree(a, b)
    (:plan(_, a), :plan(_, b)) => {
      if a.size != b.size { return false }
      for i in 0..a.size {
        if not (headings_agree(a[i], b[i]) and times_agree(a[i], b[i])) { return false }
      }

      true
    }
    else => false
  }
}

pub fn positions_agree(a: Point, b: Point) -> Bool {
  (a.x - b.x) * (a.x - b.x) + (a.y - b.y) * (a.y - b.y) <= position_tolerance * position_tolerance
}

pub fn headings_agree(given: Order, worked: Order) -> Bool {
  bearing.gap(given.heading, worked.heading) <= heading_tolerance
}

pub fn times_agree(given: Order, worked: Order) -> Bool {
  (given.minutes - worked.minutes).abs() <= time_tolerance(worked.minutes)
}

// Two minutes, or one part in twenty of a long leg.
pub fn time_tolerance(minutes: Minutes) -> Int { max(2, minutes / 20) }

// The tolerances as the page states them. They're written out again here so that a slip in
// `agrees`, or in its constants, can't change what the claims mean.
pub spec fn is_within_tolerance(given: Answer, worked: Answer) -> Bool {
  match (given, worked) {
    (:position(a), :position(b)) =>
      (a.x - b.x) * (a.x - b.x) + (a.y - b.y) * (a.y - b.y) <= 200 * 200
    (:plan(_, a), :plan(_, b)) => a.size == b.size and every i in 0..a.size { is_close(a[i], b[i]) }
    else => false
  }
}

spec fn is_close(given: Order, worked: Order) -> Bool {
  is_heading_close(given, worked) and is_time_close(given, worked)
}

pub spec fn is_heading_close(given: Order, worked: Order) -> Bool {
  degrees = (given.heading - worked.heading).abs()
  degrees <= 2 or degrees >= 358
}

pub spec fn is_time_close(given: Order, worked: Order) -> Bool {
  minutes = (given.minutes - worked.minutes).abs()
  minutes <= 2 or minutes * 100 <= worked.minutes * 5
}
