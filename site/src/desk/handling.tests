import ../rules/syllabus { Assignment, Exercise }
import ../rules/vector { mile }

fn fresh(exercise: Exercise) -> Work { Work(Assignment { chart: 1, exercise, level: :crew }) }

const grips: List<Grip> = [
  :rules, :near_end, :far_end, :pencil, :dividers, :lead, :pin, :waypoint(0),
]

// The chart is 15 miles from corner to corner.
fn is_within_reach(current: Work) -> Bool {
  held = [current.rules.ring, current.dividers.needle, pin_position(current.written)]
  (held + current.written.waypoints().map(it => it.vector())).all(it => sheet.holds(it))
    and 0.0 < current.dividers.span() <= 15.0 * mile + 0.001
}

test "however long a key is held on any grip, everything stays within reach of the chart" {
  var current = fresh(:passage)
  for grip in grips {
    for (right, up) in [(0, 10), (10, 0), (0, -10), (-10, 0), (0, 1), (1, 0), (0, -1), (-1, 0)] {
      for _ in 0..400 {
        nudge(edit current, grip, right, up)
        expect is_within_reach(current)
      }
    }
  }
}

test "wherever any grip is dragged, everything stays within reach of the chart" {
  start = fresh(:passage)
  for grip in grips {
    for degrees in 0..360 by 15 {
      var current = copy start
      var drag = Drag(current, grip, 1, sheet.middle)
      drag.follow(edit current, Hand {
        position: vector.polar(F64(degrees), 90.0 * mile),
        reach: 150.0,
      })

      expect is_within_reach(current)
    }
  }
}
