import ../rules/samples { crossing, fixing, steer }

const passage = Problem { ..crossing, question: :passage(Point { x: 6000, y: 4000 }) }

fn typed(heading: Str, minutes: Str) -> Answer {
  Draft { legs: [Leg { to: crossing.goal.position, heading, minutes }] }.answer(crossing)
}

test "a heading is whole degrees from 0 to 359, however it's padded" {
  expect typed(each("7", "007", " 007° "), "45") == steer(7, 45)
  expect typed("000", "1") == steer(0, 1) and typed("359", "999") == steer(359, 999)
}

test "any other heading or time is refused" {
  expect typed(
    each("", "360", "-1", "12.5", "north", "99999999999999999999"),
    "45",
  ) fails Complaint { .. }
  expect typed("010", each("", "0", "1000", "7.5")) fails Complaint { .. }
}

test "a position needs both of its parts, and has to be on the chart" {
  var written = Draft { ..Draft(fixing), latitude: "22,5" }
  expect written.answer(fixing) fails Complaint { .. }
  written.longitude = "36"
  expect written.answer(fixing) == :position(Point { x: 2500, y: 1500 })
  written.longitude = each("41", "1e400")
  expect written.answer(fixing) fails Complaint { .. }
}

test "the pin stays within a hundredth of a mile of where it's put" (x: i16, y: i16) {
  position = Vector { x: F64(x), y: F64(y) }
  var written = Draft(fixing)
  written.put_pin(position)
  expect written.pin() is some(pin) and pin.vector().distance_to(sheet.keep_on(position)) < 10.0
}

test "adding or removing a waypoint clears just the legs that it changes" {
  var written = Draft(passage)
  written.put_waypoint(0, Vector { x: 5000.0, y: 5000.0 })
  (written.legs[0].heading, written.legs[1].heading) = ("010", "020")
  expect written.add_waypoint(passage) == 1
  expect written.legs.map(it => (it.to.y, it.heading)) == [(5000, "010"), (3700, ""), (2400, "")]
  (written.legs[1].heading, written.legs[2].heading) = ("030", "040")
  written.remove_waypoint(0)
  expect written.legs.map(it => (it.to.y, it.heading)) == [(3700, ""), (2400, "040")]
}

test "a leg that goes nowhere is refused" {
  var written = Draft(passage)
  written.put_waypoint(0, passage.start.vector())
  expect written.answer(passage) fails Complaint {
    text: "Leg 1 is under half a mile. Move a waypoint, or remove one.",
  }
}
