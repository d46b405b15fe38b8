import ./geometry { Point }
import ./marking { mark }
import ./navigation { Order }
import ./samples { crossing, reckoning, steer }

fn slips(posed: Problem, answer: Answer) -> List<Slip> {
  mark(posed, [], answer).mistakes.map(it => it.slip)
}

test "a slip is named while the answer is within tolerance of it, and not beyond" {
  expect slips(crossing, steer(26, 47)) == [:tide_reversed]
  expect slips(crossing, steer(27, 45)).is_empty()
  expect slips(crossing, steer(24, 48)).is_empty()
  expect slips(reckoning, :position(Point { x: 4100, y: 3400 })) == [:tide_reversed]
}

test "if two slips would each explain an answer, both are named" {
  expect slips(crossing, steer(327, 45)) == [:variation_forgotten, :both_backward]
}

test "a passing answer isn't accused of a slip that it's also close to" {
  expect agrees(steer(340, 45), worked_answer(crossing, [], Mistake { slip: :deviation_forgotten }))
  expect slips(crossing, steer(340, 45)).is_empty()
}

test "a slip on one leg is named with its leg" {
  orders: List<Order> = [Order { heading: 338, minutes: 30 }, Order { heading: 24, minutes: 15 }]
  debrief = mark(crossing, [], :plan([Point { x: 5000, y: 3600 }], orders))
  expect debrief.mistakes == [Mistake { slip: :tide_reversed, only_leg: 1 }]
}
