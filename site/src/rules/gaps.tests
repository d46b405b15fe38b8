// This is the gap in the words of the rule, with none of the code that measures it.
pub fn model_gap(given: Answer, slipped: Answer) -> Int {
  match (given, slipped) {
    (:position(a), :position(b)) => (a.distance_to(b) / 10.0).round().to_int() else panic("too far")
    (:plan(_, a), :plan(_, b)) => {
      var total = 0
      for leg, order in a {
        clockwise = (order.heading - b[leg].heading + 360) % 360
        total += min(clockwise, 360 - clockwise) + (order.minutes - b[leg].minutes).abs()
      }

      total
    }
    else => panic("the answers are of different forms")
  }
}

test "a distance goes to the nearest hundredth of a mile, with halves up" {
  (east, south, hundredths) =
    each((0, 0, 0), (4, 2, 0), (3, 4, 1), (24, 6, 2), (-24, 7, 3), (0, -34, 3), (120, 160, 20))

  expect hundredths_apart(Point { x: 500, y: 700 }, Point { x: 500 + east, y: 700 + south })
    == hundredths
}
