import ../chart/sheet
import ../rules/geometry { Point }
import ../rules/samples {
  card, crossing, fixing, reckoning, rock, steer, place, tabled_crossing, tabled_passage,
  tabled_reckoning,
}

test "each figure is compared with the right one" {
  expect checks(marking.mark(crossing, [], steer(24, 46))) == [
    Check { given: "024°C", remark: "46° from 338°C", is_right: false },
    Check { given: "46 min", remark: "1 min from 45 min", is_right: true },
  ]
}

test "a position is given with its distance from the real one" {
  debrief = marking.mark(fixing, [], :position(Point { x: 5000, y: 5000 }))
  expect checks(debrief) == [
    Check {
      given: "51°19.00′N 19°32.00′W",
      remark: "1.00 M from 51°18.00′N 19°32.00′W",
      is_right: false,
    },
  ]
  expect outcome(fixing, debrief) == "After 30 minutes, the boat is 1.00 M from North buoy."
}

test "good figures that run aground are told why they failed" {
  debrief = marking.mark(crossing, [rock("Otter Rocks", 5000, 4300)], steer(338, 45))
  expect headline(debrief.verdict) == "Aground on Otter Rocks"
  expect outcome(crossing, debrief)
    .starts_with("The boat strikes after 20 minutes. Your figures are good")
}

test "an unsafe route is told its leg, and where the boat ended up" {
  posed = Problem { ..crossing, question: :passage(Point { x: 4000, y: 4000 }) }
  debrief = marking.mark(posed, [rock("Otter Rocks", 5000, 3000)], steer(338, 20))
  expect headline(debrief.verdict) == "Route crosses Otter Rocks"
  expect outcome(posed, debrief)
    == "Leg 1 is plotted across Otter Rocks, at the yellow diamond. A route that touches a hazard never passes, even if the boat misses it. After 20 minutes, the boat is 2.00 M from North buoy."
}

test "the lesson on a correction goes the same way as the problem" {
  expect lesson(crossing, :variation_backward).starts_with("From chart to compass, 10°W is added.")
  expect lesson(crossing, :deviation_forgotten)
    .starts_with("From chart to compass, 4°E is subtracted.")
  expect lesson(fixing, :variation_backward)
    .starts_with("From compass to chart, 10°W is subtracted.")
}

test "the lesson on a card says which heading to enter it by" {
  var (steering, estimating) = (crossing, reckoning)
  steering.conditions.deviation = :by_card(card)
  estimating.conditions.deviation = :by_card(card)
  expect lesson(steering, :deviation_backward).starts_with(
    "Enter the card by the magnetic heading. From chart to compass, east is subtracted"
  )
  expect lesson(estimating, :deviation_forgotten)
    .starts_with("Enter the card by the compass heading. From compass to chart, east is added")
}

test "a position that only just fails isn't said to be 0.20 miles out" {
  [check] =
    checks(marking.mark(fixing, [], :position(Point { x: 5201, y: 6000 }))) else panic("no check")
  expect not check.is_right and check.remark.starts_with("0.21 M")
}

test "in a passage, each figure is ticked or crossed against its own leg" {
  errors = [each(2, 3), each(-2, -3), each(-2, -3), each(2, 3)]
  orders: List<Order> = [
    Order { heading: 338 + errors[0], minutes: 30 + errors[1] },
    Order { heading: 338 + errors[2], minutes: 15 + errors[3] },
  ]
  debrief = marking.mark(crossing, [], :plan([Point { x: 5000, y: 3600 }], orders))
  expect checks(debrief).map(it => it.is_right) == errors.map(it => it.abs() == 2)
}

// The claims are about a slip's case, but a learner only sees its title.
test "the title that's shown is that of the slip which gives the answer" {
  (heading, minutes, title) = each(
    (318, 45, "Variation applied backward"),
    (328, 45, "Variation left out"),
    (346, 45, "Deviation applied backward"),
    (342, 45, "Deviation left out"),
    (326, 45, "Both compass corrections applied backward"),
    (24, 45, "Tidal stream reversed"),
    (1, 42, "Tidal stream left out"),
    (332, 48, "Tide vector joined to the destination"),
    (338, 42, "Time taken from speed through the water"),
    (348, 45, "Leeway applied backward"),
    (343, 45, "Leeway left out"),
    (168, 45, "Reciprocal bearing used"),
    (338, 72, "Distance taken from the longitude scale"),
  )

  figures = "This slip alone gives {heading.zero_pad(3)}°C for {minutes} min."
  debrief = marking.mark(crossing, [], steer(heading, minutes))
  exact = debrief.mistakes.filter(it => evidence(crossing, debrief.answer, it) == figures)
  expect exact.map(mistake_title) == [title]
}

fn titles(posed: Problem, answer: Answer) -> List<Text> {
  marking.mark(posed, [], answer).mistakes.map(mistake_title)
}

test "the slips that only a position can have are given their titles" {
  expect titles(reckoning, :position(Point { x: 7100, y: 3400 }))
    == ["Exactly one hour of tide allowed"]

  // The sample's own deviation moves the fix by less than the tolerance.
  var posed = fixing
  posed.conditions.deviation = :fixed(-20)
  :fix(sights) = posed.question else panic("it isn't a fix")
  expect titles(posed, :position(problem.fix_from(sights, -30)))
    == ["Deviation applied to a hand compass"]
}

test "a slip on one leg is told that leg's number, counting from 1" {
  (first, second, leg) = each((24, 338, 1), (338, 24, 2))
  orders: List<Order> = [
    Order { heading: first, minutes: 30 },
    Order { heading: second, minutes: 15 },
  ]
  expect titles(crossing, :plan([Point { x: 5000, y: 3600 }], orders))
    == ["Tidal stream reversed on leg {leg}"]
}

test "with tables, each of these courses fails, and names the one slip that gives just its figures" {
  (heading, minutes, title) = each(
    (176, 42, "Tidal hour one too early"),
    (161, 57, "Tidal hour one too late"),
    (201, 51, "Before and after high water confused"),
    (136, 45, "Variation applied backward"),
    (1, 45, "Reciprocal bearing used"),
  )

  debrief = marking.mark(tabled_crossing, [], steer(heading, minutes))
  expect debrief.verdict is :wide and debrief.mistakes.map(mistake_title) == [title]
  expect worked_answer(tabled_crossing, [], debrief.mistakes[0]) == debrief.answer
}

test "the boat has the deviation of the wrong heading that she's given" {
  expect marking.mark(tabled_crossing, [], steer(161, 45)).verdict is :passed
  expect marking.mark(tabled_crossing, [], steer(1, 45)).track.map(it => it.heading) == [347]
}

fn pin(latitude: F64, longitude: F64) -> Answer {
  :position(sheet.point_at(latitude, longitude) else panic("it's off the chart"))
}

test "a pin names each slip in the lookup that fits it" {
  expect marking.mark(tabled_reckoning, [], pin(17.84, 27.86)).verdict is :passed
  expect titles(tabled_reckoning, pin(18.39, 24.16)) == ["Before and after high water confused"]
  expect titles(tabled_reckoning, pin(17.71, 28.43))
    == ["Exactly one hour of tide allowed", "Spring rate used"]

  // The neap rate carries her 0.45 miles less far on 250°T.
  expect titles(tabled_reckoning, pin(17.99, 27.18)) == ["Neap rate used"]
}

test "a slip in the lookup can be on one leg" {
  orders: List<Order> = [Order { heading: 169, minutes: 23 }, Order { heading: 296, minutes: 27 }]
  debrief = marking.mark(tabled_passage, [], :plan(tabled_passage.safe_waypoints(), orders))
  expect debrief.verdict is :wide
  expect debrief.mistakes.map(mistake_title) == ["Tidal hour one too early on leg 2"]
}

// The one leg is 2 miles on 250°T, straight down the stream.
test "a passage that passes by the spring rate is cautioned" {
  posed = Problem { ..tabled_passage, goal: place("Far buoy", 4371, 3684) }
  (minutes, cautions) = each((16, 1), (17, 0), (18, 0))
  debrief = marking.mark(posed, [], steer(268, minutes))
  expect debrief.verdict is :passed and debrief.right_answer == steer(268, 18)
  expect debrief.cautions.map(it => it.slip.title) == List.filled(cautions, "Spring rate used")
}

test "the lesson on a lookup ends with the right hour or rate" {
  for made in [Slip.hour_too_early, :hour_too_late, :hour_mirrored] {
    expect lesson(tabled_crossing, made)
      .ends_with(". You left at 1145 UT, and HW+2 is from 1145 to 1244 UT.")
  }

  expect lesson(tabled_crossing, :hour_too_late).contains("take an hour off summer time")
  expect lesson(tabled_crossing, each(Slip.spring_rate, Slip.neap_rate))
    .ends_with(". Today's 3.6 m gives 1.8 kn.")
}
