// Finds the slips that would explain a wrong answer.
import ./problem { Answer, Problem }
import ./slip { Mistake, Slip, worked_answer }
import ./tolerance { agrees, is_within_tolerance }

// Every slip that would explain the answer, whether it's made throughout or on a single leg.
pub fn diagnose(posed: Problem, answer: Answer) -> List<Mistake> {
  claim every mistake in result {
    mistake.slip.is_possible(posed) and fits(posed, answer, mistake)
  }

  claim names_all_that_fit(posed, answer, result)
  claim is_in_order_tried(result)

  var found = List<Mistake>()
  for tried, suspect in Slip.all {
    invariant every slip: Slip {
      if Int(slip) < tried and slip.is_possible(posed) {
        is_named_if_it_fits(posed, answer, found, slip)
      }
    }

    invariant is_in_order_tried(found) and every mistake in found { Int(mistake.slip) < tried }

    if suspect.is_possible(posed) and way_that_fits(posed, answer, suspect) is some(way) {
      found.push(way)
    }
  }

  found
}

fn way_that_fits(posed: Problem, answer: Answer, slip: Slip) -> Mistake? {
  claim if result is some(way) { way.slip == slip and fits(posed, answer, way) }
  claim if fits(posed, answer, Mistake { slip }) { result == Mistake { slip } }
  claim every leg in 0..=answer.waypoints().size {
    if fits(posed, answer, Mistake { slip, only_leg: leg }) { result is not none }
  }

  waypoints = answer.waypoints()
  if agrees(answer, worked_answer(posed, waypoints, Mistake { slip })) { return Mistake { slip } }
  for leg in 0..waypoints.size + 1 {
    way = Mistake { slip, only_leg: leg }
    if agrees(answer, worked_answer(posed, waypoints, way)) { return way }
  }

  none
}

pub spec fn fits(posed: Problem, answer: Answer, mistake: Mistake) -> Bool {
  is_within_tolerance(answer, worked_answer(posed, answer.waypoints(), mistake))
}

// A slip that fits when it's made throughout is named as that. One that fits on a leg is named too.
pub spec fn names_all_that_fit(posed: Problem, answer: Answer, named: [Mistake]) -> Bool {
  every slip: Slip {
    if slip.is_possible(posed) { is_named_if_it_fits(posed, answer, named, slip) }
  }
}

spec fn is_named_if_it_fits(posed: Problem, answer: Answer, named: [Mistake], slip: Slip) -> Bool {
  if fits(posed, answer, Mistake { slip }) { return named.has(Mistake { slip }) }
  every leg in 0..=answer.waypoints().size {
    if fits(posed, answer, Mistake { slip, only_leg: leg }) { named.any(it => it.slip == slip) }
  }
}

// The slips are in the order of their table, and none is there twice.
pub spec fn is_in_order_tried(named: [Mistake]) -> Bool {
  every later in 0..named.size {
    every earlier in 0..later { Int(named[earlier].slip) < Int(named[later].slip) }
  }
}
