import ./gaps { model_gap }
import ./geometry { Point }
import ./marking { Debrief, mark }
import ./navigation { Order }
import ./samples { crossing, passage, rock, steer }
import ./setter { Paper }
import ./syllabus { Exercise, Level }

// Timing by boat speed gives 338 for 42, and leaving out deviation gives 342 for 45.
test "a pass is cautioned just where it's within tolerance of a slip, and nearer to that" {
  (heading, minutes) = (each(335..=341), each(42..=48))
  is_cautioned = 336 <= heading <= 340 and minutes == 43
  expect mark(each(passage, crossing), [], steer(heading, minutes)).cautions
    == if is_cautioned { [Mistake { slip: :timed_by_boat_speed }] } else { [] }
}

test "the gap to a slip goes through north, and each slip that's nearer gets a caution" {
  var posed = passage
  (posed.conditions.variation, posed.conditions.deviation) = (-3, :fixed(3))
  (posed.conditions.tide, posed.conditions.wind.leeway) = (:given(navigation.Stream {}), 3)
  expect worked_answer(posed, [], none) == steer(357, 42)
  expect mark(posed, [], steer(359, 42)).cautions
    == [Mistake { slip: :deviation_forgotten }, Mistake { slip: :leeway_forgotten }]
  expect mark(posed, [], steer(358, 42)).cautions == []
}

test "there's no caution for good figures that fail by a hazard" {
  failed = mark(passage, [rock("Otter", each(5000, 5100), 3000)], steer(336, 43))
  expect failed.verdict is :aground(_) | :unsafe_route(_) and failed.cautions == []
}

fn model_cautions(posed: Problem, debrief: Debrief) -> List<Mistake> {
  answer = debrief.answer
  var found = List<Mistake>()
  if debrief.verdict is not :passed { return found }
  for gap in 0..model_gap(answer, debrief.right_answer) {
    for slip in Slip.all.filter(it => it.is_possible(posed)) {
      slipped = worked_answer(posed, answer.waypoints(), Mistake { slip })
      if agrees(answer, slipped) and model_gap(answer, slipped) == gap {
        found.push(Mistake { slip })
      }
    }
  }

  found
}

fn answers_round(right: Answer) -> List<Answer> {
  var found = List<Answer>()
  for a in -4..=4 {
    for b in -4..=4 {
      found.push(match right {
        :position(point) => :position(Point { x: point.x + 47 * a, y: point.y + 47 * b })
        :plan(waypoints, orders) => :plan(waypoints, orders.map(it => Order {
          heading: (it.heading + a + 360) % 360,
          minutes: it.minutes + b,
        }))
      })
    }
  }

  found
}

test "in every exercise and at every level, answers near the right one are cautioned as by a model" {
  var cautioned = Set<Exercise>(), reorderings = 0
  for number in [1, 2, 9, 102, 7805] {
    paper = Paper(number)
    for exercise in Exercise.all {
      for level in Level.all {
        posed = paper.problem(exercise, level)
        for answer in answers_round(worked_answer(posed, posed.safe_waypoints(), none)) {
          debrief = mark(posed, [], answer)
          expect debrief.cautions == model_cautions(posed, debrief)
          if not debrief.cautions.is_empty() { cautioned.add(exercise) }
          if debrief.cautions != debrief.cautions.sorted_by(it => Int(it.slip)) { reorderings += 1 }
        }
      }
    }
  }

  expect cautioned.size == Exercise.all.size and reorderings > 0
}
