import ../rules/syllabus { Assignment, Exercise }
import ../rules/vector { mile }

fn fresh(exercise: Exercise) -> Work { Work(Assignment { chart: 1, exercise, level: :crew }) }

const grips: List<Grip> = [
  :rules, :near_end, :far_end, :pencil, :dividers, :lead, :pin, :waypoint(0),
]

// The chart is 15 miles from corner to corner.
fn is_within_reach(current: Work) -> Bool {
  held = [current.rules.ring, current.dividers.needle, pin_position(current.written)]
  (held + current.written.waypoints().map(it => it.vector())).all(it => sheet.holds(it))
    and 0.0 < current.dividers.span() <= 15.0 * mile + 0.001
}

test "however long a key is held on any grip, everything stays within reach of the chart" {
  var current = fresh(:passage)
  for grip in grips {
    for (right, up) in [(0, 10), (10, 0), (0, -10), (-10, 0), (0, 1), (1, 0), (0, -1), (-1, 0)] {
      for _ in 0..400 {
        nudge(edit current, grip, right, up)
        expect is_within_reach(current)
      }
    }
  }
}

test "wherever any grip is dragged, everything stays within reach of the chart" {
  start = fresh(:passage)
  for grip in grips {
    for degrees in 0..360 by 15 {
      var current = copy start
      var drag = Drag(current, grip, 1, sheet.middle)
      drag.follow(edit current, Hand {
        position: vector.polar(F64(degrees), 90.0 * mile),
        reach: 150.0,
      })

      expect is_within_reach(current)
    }
  }
}

// What the keys can do while a grip is held by the pointer, other than move that grip.
fn work_meanwhile(edit current: Work, held: Grip) {
  for edit leg in current.written.legs { (leg.heading, leg.minutes) = ("123", "45") }
  if held != :pin { current.written.latitude = "20" }
  current.draw(:line(Line { from: Vector {}, to: sheet.middle }))
  for other in [Grip.rules, :dividers, :waypoint(0), :waypoint(1)] {
    if owner_of(other) != owner_of(held) { nudge(edit current, other, 10, 0) }
  }
}

fn owner_of(grip: Grip) -> Grip {
  match grip {
    :near_end | :far_end => :rules
    :lead => :dividers
    else => grip
  }
}

test "a drag that's dropped leaves everything as if it had never begun" {
  var start = fresh(:passage)
  start.add_waypoint()
  for grip in grips {
    var dragged = copy start, untouched = copy start
    var drag = Drag(dragged, grip, 1, sheet.middle)
    drag.follow(edit dragged, Hand { position: sheet.middle + Vector { y: 900.0 }, reach: 150.0 })
    work_meanwhile(edit dragged, grip)
    drag.cancel(edit dragged)
    work_meanwhile(edit untouched, grip)
    expect (dragged.written, dragged.marks) == (untouched.written, untouched.marks)
    expect (dragged.rules, dragged.dividers) == (untouched.rules, untouched.dividers)
  }
}
