import ../chart/sheet
import ./gaps { model_gap }
import ./geometry { Point }
import ./navigation { Order }
import ./problem { Answer }
import ./samples { crossing, steer, tabled_reckoning }
import ./setter { Paper }
import ./slip { Slip }
import ./syllabus { Exercise, Level }

fn ranked(posed: Problem, answer: Answer) -> (List<Slip>, List<Slip>) {
  ranking = rank(posed, marking.mark(posed, [], answer))
  (ranking.likeliest.map(it => it.slip), ranking.less_likely.map(it => it.slip))
}

// Leaving out variation gives 328 for 45, and both corrections backward give 326 for 45.
test "the nearest slip leads, and slips that tie all lead, in the order that they're tried" {
  expect ranked(crossing, steer(328, 45)) == ([:variation_forgotten], [:both_backward])
  expect ranked(crossing, steer(326, 45)) == ([:both_backward], [:variation_forgotten])
  expect ranked(crossing, steer(327, 45)) == ([:variation_forgotten, :both_backward], [])
}

test "a right answer, or one that no slip fits, has nothing to rank" {
  expect ranked(crossing, each(steer(338, 45), steer(90, 45), :position(crossing.start)))
    == ([], [])
}

// An hour of tide gives (7164, 6313), and the spring rate (7234, 6288). So the first pin is 0.038
// and 0.036 miles from them, and the second 0.041 and 0.033.
test "positions tie if they're as near to the hundredth of a mile" {
  expect ranked(tabled_reckoning, :position(Point { x: 7200, y: 6300 }))
    == ([:whole_hour_of_tide, :spring_rate], [])
  expect ranked(tabled_reckoning, :position(Point { x: 7203, y: 6299 }))
    == ([:spring_rate], [:whole_hour_of_tide])
}

fn listed_gaps(posed: Problem, answer: Answer) -> List<Int> {
  ranking = rank(posed, marking.mark(posed, [], answer))
  (ranking.likeliest + ranking.less_likely).map(it => gap_to(posed, answer, it))
}

test "the gaps from a pin are in hundredths of a mile, and a passage's add up over its legs" {
  pin = sheet.point_at(18.78, 35.26) else panic("it's off the chart")
  expect listed_gaps(Paper(2).problem(:estimate, :navigator), :position(pin)) == [3, 9, 13]

  selkie_buoy = Point { x: 7600, y: 3000 }
  orders: List<Order> = [Order { heading: 49, minutes: 78 }, Order { heading: 275, minutes: 26 }]
  expect listed_gaps(Paper(1).problem(:passage, :navigator), :plan([selkie_buoy], orders))
    == [0, 4, 9]
}

// Takes each gap in turn, from the smallest, and the slips that have it as they come.
fn model_ranking(posed: Problem, debrief: Debrief) -> Ranking {
  answer = debrief.answer
  gaps = debrief.mistakes.map(it => model_gap(answer, worked_answer(posed, answer.waypoints(), it)))
  var ranking = Ranking { likeliest: [], less_likely: [] }
  for gap in 0..=(gaps.max() else 0) {
    for i, mistake in debrief.mistakes {
      if gaps[i] != gap { continue }
      if gaps.min() == gap {
        ranking.likeliest.push(mistake)
      } else {
        ranking.less_likely.push(mistake)
      }
    }
  }

  ranking
}

fn nudged(answer: Answer, by: Int) -> Answer {
  match answer {
    :position(point) => :position(Point { x: point.x + 37 * by, y: point.y - 21 * by })
    :plan(waypoints, orders) => :plan(waypoints, orders.map(it => Order {
      heading: (it.heading + by + 360) % 360,
      minutes: it.minutes + by.abs() % 2,
    }))
  }
}

test "in every exercise and at every level, answers near each slip are ranked as a model ranks them" {
  paper = Paper(each(1, 2, 6))
  var ties = 0, reorderings = 0
  for exercise in Exercise.all {
    for level in Level.all {
      posed = paper.problem(exercise, level)
      for slip in Slip.all.filter(it => it.is_possible(posed)) {
        for only_leg in [none, some(posed.safe_waypoints().size)] {
          slipped = worked_answer(posed, posed.safe_waypoints(), Mistake { slip, only_leg })
          for by in -2..=2 {
            debrief = marking.mark(posed, [], nudged(slipped, by))
            ranking = rank(posed, debrief)
            expect ranking == model_ranking(posed, debrief)
            if ranking.likeliest.size > 1 { ties += 1 }
            if ranking.likeliest + ranking.less_likely != debrief.mistakes { reorderings += 1 }
          }
        }
      }
    }
  }

  expect ties > 0 and reorderings > 0
}
