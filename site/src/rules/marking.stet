// Sails an answer, passes or fails it, and gathers its debrief.
import ./caution { cautions_for, explains_better }
import ./diagnosis { diagnose, fits, is_in_order_tried, names_all_that_fit }
import ./gaps { gap, is_nearest_first }
import ./hazard { Crossing, Hazard, Strike }
import ./navigation { Stretch }
import ./problem { Answer, Problem }
import ./slip { Mistake, Slip, worked_answer }
import ./tolerance { agrees, is_within_tolerance }

pub type Verdict = passed | wide | aground(Strike) | unsafe_route(Crossing)

// Only `mark` can make one of these, so every debrief keeps that function's claims.
pub type Debrief {
  pub readonly answer: Answer,
  pub readonly right_answer: Answer,
  pub readonly track: List<Stretch>,
  pub readonly verdict: Verdict,
  pub readonly mistakes: List<Mistake>,

  // The slips that the answer is nearer to than to the right one, although it passed.
  pub readonly cautions: List<Mistake>,
}

pub fn mark(posed: Problem, hazards: [Hazard], answer: Answer) -> Debrief {
  // A track that crosses a charted hazard never passes.
  spec has_clear_track = every stretch in result.track { hazard.is_clear(stretch.path, hazards) }
  claim if result.verdict is :passed { has_clear_track }
  claim if result.verdict is :passed {
    every stretch in result.track { hazard.stays_outside(stretch.path, hazards) }
  }

  // Nor does a passage whose plotted route touches one, wherever the boat went.
  spec has_safe_route = posed.question is not :passage(_)
    or every leg in posed.legs(answer.waypoints()) { hazard.is_clear(leg, hazards) }
  claim if result.verdict is :passed { has_safe_route }
  claim if result.verdict is :passed and posed.question is :passage(_) {
    every leg in posed.legs(answer.waypoints()) { hazard.stays_outside(leg, hazards) }
  }

  claim result.track == posed.conditions.sail(posed.start, posed.orders(answer))
  claim navigation.is_unbroken(result.track, posed.start)

  // The debrief shows the same answers that were compared.
  claim result.answer == answer
  claim result.right_answer == worked_answer(posed, answer.waypoints(), none)

  // A mistake is named only if making it gives the learner's answer, to within tolerance.
  claim every mistake in result.mistakes {
    is_within_tolerance(answer, worked_answer(posed, answer.waypoints(), mistake))
  }

  // Nor is anyone accused of getting wrong a step that their problem doesn't have.
  claim every mistake in result.mistakes { mistake.slip.is_possible(posed) }

  // A wrong answer never passes. A right one is accused of nothing, and fails only by a hazard.
  spec is_right = is_within_tolerance(answer, worked_answer(posed, answer.waypoints(), none))
  claim if is_right {
    result.mistakes.is_empty() and result.verdict is not :wide
  } else {
    result.verdict is not :passed
  }

  claim if is_right and has_clear_track and has_safe_route { result.verdict is :passed }

  // Every slip that would explain a wrong answer is named.
  claim is_right or names_all_that_fit(posed, answer, result.mistakes)
  claim is_in_order_tried(result.mistakes)

  // An answer that passes is cautioned for just the slips that would explain it better than
  // faultless working does, nearest first. No other answer is cautioned.
  claim every mistake: Mistake {
    result.cautions.has(mistake)
      == (result.verdict is :passed and explains_better(posed, answer, mistake))
  }

  claim is_nearest_first(posed, answer, result.cautions)

  // Nobody passes without a word on a slip's very figures, unless those are as good as right.
  claim every slip: Slip {
    if slip.is_possible(posed)
        and answer == worked_answer(posed, answer.waypoints(), Mistake { slip }) {
      result.verdict is not :passed
        or result.cautions.has(Mistake { slip })
        or gap(answer, result.right_answer) == 0
    }
  }

  // Nobody is cautioned for exactly right figures, or for a slip that doesn't give their own.
  claim if answer == result.right_answer { result.cautions.is_empty() }
  claim every mistake in result.cautions { fits(posed, answer, mistake) }

  // Whatever the figures, a strike is reported first, and then an unsafe route.
  claim (result.verdict is :aground(_)) == not has_clear_track
  claim (result.verdict is :unsafe_route(_)) == (has_clear_track and not has_safe_route)

  // Either names the first hazard that's touched, with the right place, and minute or leg.
  claim if result.verdict is :aground(strike) {
    hazard.is_first_strike(strike, result.track, hazards)
  }

  claim if result.verdict is :unsafe_route(crossing) {
    hazard.is_first_crossing(crossing, posed.legs(answer.waypoints()), hazards)
  }

  right_answer = worked_answer(posed, answer.waypoints(), none)
  is_accurate = agrees(answer, right_answer)
  track = posed.conditions.sail(posed.start, posed.orders(answer))
  verdict: Verdict = if hazard.first_strike(track, hazards) is some(strike) {
    :aground(strike)
  } else if hazard.first_crossing(posed.plotted_route(answer), hazards) is some(crossing) {
    :unsafe_route(crossing)
  } else if is_accurate {
    :passed
  } else {
    :wide
  }

  mistakes: List<Mistake> = if is_accurate { [] } else { diagnose(posed, answer) }
  cautions: List<Mistake> = if verdict is :passed { cautions_for(posed, answer) } else { [] }

  prove cautions.is_empty() or explains_better(posed, answer, cautions[0])
  Debrief { answer, right_answer, track, verdict, mistakes, cautions }
}

// How long the boat sails before her orders run out, or she strikes.
pub fn Debrief.minutes_afloat(self) -> F64 {
  if @verdict is :aground(strike) { strike.minute } else { F64(@track.sum(it => it.minutes)) }
}
