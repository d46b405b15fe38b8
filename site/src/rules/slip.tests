// Every answer here was worked out by hand, from the figures in samples.tests.
import ../words/notation { position_text }
import ./samples {
  almanac, card, crossing, fixing, reckoning, steer, tabled_crossing, tabled_passage,
  tabled_reckoning,
}

fn making(slip: Slip, posed: Problem) -> Answer { worked_answer(posed, [], Mistake { slip }) }

fn is_near(answer: Answer, x: Int, y: Int) -> Bool {
  answer is :position(point) and point.distance_to(Point { x, y }) < 3.0
}

test "with no mistake, the answer is right" {
  expect worked_answer(crossing, [], none) == steer(338, 45)
  expect is_near(worked_answer(reckoning, [], none), 6000, 3400)
  expect is_near(worked_answer(fixing, [], none), 5000, 6000)
}

test "with no mistake, the tables give the right answer" {
  expect worked_answer(tabled_crossing, [], none) == steer(161, 45)
  expect worked_answer(tabled_reckoning, [], none) is :position(point)
    and position_text(point) == "51°17.84′N 19°27.86′W"
  expect tabled_passage.orders(worked_answer(tabled_passage, tabled_passage.safe_waypoints(), none))
    == [Order { heading: 169, minutes: 23 }, Order { heading: 295, minutes: 23 }]
}

test "each slip in a course to steer" {
  cases: List<(Slip, Answer)> = [
    (:variation_backward, steer(318, 45)),
    (:variation_forgotten, steer(328, 45)),
    (:deviation_backward, steer(346, 45)),
    (:deviation_forgotten, steer(342, 45)),
    (:both_backward, steer(326, 45)),
    (:tide_reversed, steer(24, 45)),
    (:tide_forgotten, steer(1, 42)),
    (:tide_joined_to_goal, steer(332, 48)),
    (:timed_by_boat_speed, steer(338, 42)),
    (:leeway_backward, steer(348, 45)),
    (:leeway_forgotten, steer(343, 45)),
    (:reciprocal, steer(168, 45)),
    (:longitude_scale, steer(338, 72)),
  ]
  possible = Slip.all.filter(slip => slip.is_possible(crossing))
  expect possible.map(slip => (slip, making(slip, crossing))) == cases
}

test "slips in an estimated position" {
  expect is_near(making(:tide_reversed, reckoning), 4000, 3400)
  expect is_near(making(:tide_forgotten, reckoning), 5000, 3400)
  expect is_near(making(:whole_hour_of_tide, reckoning), 7000, 3400)
  expect is_near(making(:reciprocal, reckoning), 6000, 8600)
  expect is_near(making(:longitude_scale, reckoning), 5625, 4375)
  expect is_near(making(:variation_backward, reckoning), 6889, 3557)
}

test "slips in a fix turn all three position lines" {
  :fix(sights) = fixing.question else panic("it isn't a fix")
  cases: List<(Slip, Int)> = [
    (:variation_backward, 10), (:variation_forgotten, 0), (:deviation_on_sights, -6),
  ]
  expect Slip.all.filter(slip => slip.is_possible(fixing)) == cases.map(it => it.0)
  for (slip, correction) in cases {
    expect making(slip, fixing) == :position(problem.fix_from(sights, correction))
  }
}

test "a slip on one leg leaves the other leg right" {
  halfway = Point { x: 5000, y: 3600 }
  orders: List<Order> = [Order { heading: 338, minutes: 30 }, Order { heading: 24, minutes: 15 }]
  mistake = Mistake { slip: :tide_reversed, only_leg: 1 }
  expect worked_answer(crossing, [halfway], mistake) == :plan([halfway], orders)
}

fn with_card(posed: Problem) -> Problem {
  Problem { ..posed, conditions: Conditions { ..posed.conditions, deviation: :by_card(card) } }
}

// The right working reaches 342°M, where the card gives 3°W. Variation applied backward reaches
// 322°M and 5°W, leeway applied backward 352°M and 3°W, and the reciprocal 172°M and 3°E.
test "whoever makes a slip reads the card at the heading that their working has reached" {
  (slip, heading) = each(
    (Slip.variation_backward, 327),
    (Slip.variation_forgotten, 336),
    (Slip.deviation_backward, 339),
    (Slip.deviation_forgotten, 342),
    (Slip.both_backward, 317),
    (Slip.leeway_backward, 355),
    (Slip.reciprocal, 169),
    (Slip.tide_reversed, 27),
  )

  expect worked_answer(with_card(crossing), [], none) == steer(345, 45)
  expect making(slip, with_card(crossing)) == steer(heading, 45)
}

// The card gives 2°W for 001°C.
test "in an estimate, every slip reads the card at the heading that was steered" {
  var alike = reckoning
  alike.conditions.deviation = :fixed(-2)
  for slip in Slip.all {
    expect making(slip, with_card(reckoning)) == making(slip, alike)
  }
}

test "with a card, the three slips in steering deviation apply even on a heading that has none" {
  posed = Problem {
    ..with_card(reckoning),
    question: :estimate(Order { heading: 20, minutes: 30 }),
  }

  expect posed.conditions.deviation.on(:compass, 20) == 0
  expect [Slip.deviation_backward, :deviation_forgotten, :both_backward].all(
    it => it.is_possible(posed)
  )
}

fn lookup_slips(take day: Almanac) -> List<Slip> {
  var posed = tabled_crossing
  posed.conditions.tide = :by_table(day)
  Slip.all[Int(Slip.hour_too_early)..].filter(it => it.is_possible(posed))
}

test "a slip in the lookup applies only where it changes the set or the rate" {
  hours: List<Slip> = [:hour_too_early, :hour_too_late, :hour_mirrored]
  expect lookup_slips(almanac) == hours + [:spring_rate, :neap_rate]

  // A range of 4.7 m rounds to the spring rate too, and 2.5 m to the neap rate.
  expect lookup_slips(Almanac { ..almanac, range: each(48, 47) }) == hours + [:neap_rate]
  expect lookup_slips(Almanac { ..almanac, range: each(24, 25) }) == hours + [:spring_rate]

  // The hour of high water is neither before nor after it.
  expect lookup_slips(Almanac { ..almanac, high_water: 12 * 60 })
    == [:hour_too_early, :hour_too_late, :spring_rate, :neap_rate]

  var repeated = almanac
  repeated.diamond.rows[7] = almanac.diamond.row(2)
  expect lookup_slips(repeated) == [:hour_too_late, :hour_mirrored, :spring_rate, :neap_rate]
}

test "forgetting summer time makes the hour one too late" {
  var forgetful = tabled_crossing
  forgetful.conditions.tide =
    :by_table(Almanac { ..almanac, leaves: tides.Departure { clock: almanac.leaves.clock } })
  expect worked_answer(forgetful, [], none) == making(:hour_too_late, tabled_crossing)
}
