import ../rules/geometry { Point }
import ../rules/samples { card, crossing, fixing, reckoning, rock, steer }

test "each figure is compared with the right one" {
  expect checks(marking.mark(crossing, [], steer(24, 46))) == [
    Check { given: "024°C", remark: "46° from 338°C", is_right: false },
    Check { given: "46 min", remark: "1 min from 45 min", is_right: true },
  ]
}

test "a position is given with its distance from the real one" {
  debrief = marking.mark(fixing, [], :position(Point { x: 5000, y: 5000 }))
  expect checks(debrief) == [
    Check {
      given: "51°19.00′N 19°32.00′W",
      remark: "1.00 M from 51°18.00′N 19°32.00′W",
      is_right: false,
    },
  ]
  expect outcome(fixing, debrief) == "After 30 minutes, the boat is 1.00 M from North buoy."
}

test "good figures that run aground are told why they failed" {
  debrief = marking.mark(crossing, [rock("Otter Rocks", 5000, 4300)], steer(338, 45))
  expect headline(debrief.verdict) == "Aground on Otter Rocks"
  expect outcome(crossing, debrief)
    .starts_with("The boat strikes after 20 minutes. Your figures are good")
}

test "an unsafe route is told its leg, and where the boat ended up" {
  posed = Problem { ..crossing, question: :passage(Point { x: 4000, y: 4000 }) }
  debrief = marking.mark(posed, [rock("Otter Rocks", 5000, 3000)], steer(338, 20))
  expect headline(debrief.verdict) == "Route crosses Otter Rocks"
  expect outcome(posed, debrief)
    == "Leg 1 is plotted across Otter Rocks, at the yellow diamond. A route that touches a hazard never passes, even if the boat misses it. After 20 minutes, the boat is 2.00 M from North buoy."
}

test "the lesson on a correction goes the same way as the problem" {
  expect lesson(crossing, :variation_backward).starts_with("From chart to compass, 10°W is added.")
  expect lesson(crossing, :deviation_forgotten)
    .starts_with("From chart to compass, 4°E is subtracted.")
  expect lesson(fixing, :variation_backward)
    .starts_with("From compass to chart, 10°W is subtracted.")
}

test "the lesson on a card says which heading to enter it by" {
  var (steering, estimating) = (crossing, reckoning)
  steering.conditions.deviation = :by_card(card)
  estimating.conditions.deviation = :by_card(card)
  expect lesson(steering, :deviation_backward).starts_with(
    "Enter the card by the magnetic heading. From chart to compass, east is subtracted"
  )
  expect lesson(estimating, :deviation_forgotten)
    .starts_with("Enter the card by the compass heading. From compass to chart, east is added")
}

test "a position that only just fails isn't said to be 0.20 miles out" {
  [check] =
    checks(marking.mark(fixing, [], :position(Point { x: 5201, y: 6000 }))) else panic("no check")
  expect not check.is_right and check.remark.starts_with("0.21 M")
}

test "in a passage, each figure is ticked or crossed against its own leg" {
  errors = [each(2, 3), each(-2, -3), each(-2, -3), each(2, 3)]
  orders: List<Order> = [
    Order { heading: 338 + errors[0], minutes: 30 + errors[1] },
    Order { heading: 338 + errors[2], minutes: 15 + errors[3] },
  ]
  debrief = marking.mark(crossing, [], :plan([Point { x: 5000, y: 3600 }], orders))
  expect checks(debrief).map(it => it.is_right) == errors.map(it => it.abs() == 2)
}

// The claims are about a slip's case, but a learner only sees its title.
test "the title that's shown is that of the slip which gives the answer" {
  (heading, minutes, title) = each(
    (318, 45, "Variation applied backward"),
    (328, 45, "Variation left out"),
    (346, 45, "Deviation applied backward"),
    (342, 45, "Deviation left out"),
    (326, 45, "Both compass corrections applied backward"),
    (24, 45, "Tidal stream reversed"),
    (1, 42, "Tidal stream left out"),
    (332, 48, "Tide vector joined to the destination"),
    (338, 42, "Time taken from speed through the water"),
    (348, 45, "Leeway applied backward"),
    (343, 45, "Leeway left out"),
    (168, 45, "Reciprocal bearing used"),
    (338, 72, "Distance taken from the longitude scale"),
  )

  figures = "This slip alone gives {heading.zero_pad(3)}°C for {minutes} min."
  debrief = marking.mark(crossing, [], steer(heading, minutes))
  exact = debrief.mistakes.filter(it => evidence(crossing, debrief.answer, it) == figures)
  expect exact.map(mistake_title) == [title]
}

fn titles(posed: Problem, answer: Answer) -> List<Text> {
  marking.mark(posed, [], answer).mistakes.map(mistake_title)
}

test "the slips that only a position can have are given their titles" {
  expect titles(reckoning, :position(Point { x: 7100, y: 3400 }))
    == ["Exactly one hour of tide allowed"]

  // The sample's own deviation moves the fix by less than the tolerance.
  var posed = fixing
  posed.conditions.deviation = :fixed(-20)
  :fix(sights) = posed.question else panic("it isn't a fix")
  expect titles(posed, :position(problem.fix_from(sights, -30)))
    == ["Deviation applied to a hand compass"]
}

test "a slip on one leg is told that leg's number, counting from 1" {
  (first, second, leg) = each((24, 338, 1), (338, 24, 2))
  orders: List<Order> = [
    Order { heading: first, minutes: 30 },
    Order { heading: second, minutes: 15 },
  ]
  expect titles(crossing, :plan([Point { x: 5000, y: 3600 }], orders))
    == ["Tidal stream reversed on leg {leg}"]
}
