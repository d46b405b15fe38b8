// Finds the slips that would explain a passing answer better than faultless working does.
import ./diagnosis { fits }
import ./gaps { gap, gap_to }
import ./problem { Answer, Problem }
import ./slip { Mistake, Slip, worked_answer }
import ./tolerance { agrees }

// The slips that, made on every leg, reproduce the answer more nearly than faultless working does.
pub fn nearer_slips(posed: Problem, answer: Answer) -> List<Slip> {
  claim every slip: Slip { result.has(slip) == explains_better(posed, answer, slip) }

  waypoints = answer.waypoints()
  gap_from_right = gap(answer, worked_answer(posed, waypoints, none))
  Slip.all.filter(slip => {
    if not slip.is_possible(posed) { return false }
    slipped = worked_answer(posed, waypoints, Mistake { slip })
    agrees(answer, slipped) and gap(answer, slipped) < gap_from_right
  })
}

pub fn nearest_first(posed: Problem, answer: Answer, slips: [Slip]) -> List<Slip> {
  claim every slip: Slip { result.has(slip) == slips.has(slip) }
  claim is_nearest_first(posed, answer, result)

  slips.sorted_by(slip => (gap_to(posed, answer, Mistake { slip }), Int(slip)))
}

pub spec fn explains_better(posed: Problem, answer: Answer, slip: Slip) -> Bool {
  slip.is_possible(posed)
    and fits(posed, answer, Mistake { slip })
    and gap_to(posed, answer, Mistake { slip })
      < gap(answer, worked_answer(posed, answer.waypoints(), none))
}

// Slips that tie are in the order that they're tried.
pub spec fn is_nearest_first(posed: Problem, answer: Answer, listed: [Slip]) -> Bool {
  every later in 0..listed.size {
    every earlier in 0..later {
      (gap_to(posed, answer, Mistake { slip: listed[earlier] }), Int(listed[earlier]))
        <= (gap_to(posed, answer, Mistake { slip: listed[later] }), Int(listed[later]))
    }
  }
}
