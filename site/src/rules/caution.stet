// Finds the slips that would explain a passing answer better than faultless working does.
import ./diagnosis { fits }
import ./gaps { gap, gap_to, is_nearest_first, nearest_first }
import ./problem { Answer, Problem }
import ./slip { Mistake, Slip, worked_answer }
import ./tolerance { agrees }

pub fn cautions_for(posed: Problem, answer: Answer) -> List<Mistake> {
  claim every mistake: Mistake {
    result.has(mistake) == explains_better(posed, answer, mistake)
  }

  claim is_nearest_first(posed, answer, result)

  nearest_first(posed, answer, nearer_slips(posed, answer))
}

fn nearer_slips(posed: Problem, answer: Answer) -> List<Mistake> {
  claim every mistake: Mistake {
    result.has(mistake) == explains_better(posed, answer, mistake)
  }

  waypoints = answer.waypoints()
  gap_from_right = gap(answer, worked_answer(posed, waypoints, none))
  var found = List<Mistake>()
  for tried, slip in Slip.all {
    invariant every other: Mistake {
      found.has(other) == (Int(other.slip) < tried and explains_better(posed, answer, other))
    }

    if not slip.is_possible(posed) { continue }
    mistake = Mistake { slip }
    slipped = worked_answer(posed, waypoints, mistake)
    if agrees(answer, slipped) and gap(answer, slipped) < gap_from_right { found.push(mistake) }
  }

  found
}

// The slip is made on every leg, and reproduces the answer more nearly than faultless working does.
pub spec fn explains_better(posed: Problem, answer: Answer, mistake: Mistake) -> Bool {
  mistake.only_leg is none
    and mistake.slip.is_possible(posed)
    and fits(posed, answer, mistake)
    and gap_to(posed, answer, mistake) < gap(answer, worked_answer(posed, answer.waypoints(), none))
}
