// Sails an answer, passes or fails it, and gathers its debrief.
import ./caution { cautions_for, explains_better }
import ./diagnosis { diagnose, fits, is_in_order_tried, names_all_that_fit }
import ./gaps { is_nearest_first }
import ./hazard { Crossing, Hazard, Strike }
import ./navigation { Stretch }
import ./problem { Answer, Problem }
import ./slip { Mistake, worked_answer }
import ./tolerance { agrees, is_within_tolerance }

pub type Verdict = passed | wide | aground(Strike) | unsafe_route(Crossing)

// Only `mark` can make one of these, so every debrief keeps that function's claims.
pub type Debrief {
  pub readonly answer: Answer,
  pub readonly right_answer: Answer,
  pub readonly track: List<Stretch>,
  pub readonly verdict: Verdict,
  pub readonly mistakes: List<Mistake>,

  // The slips that the answer is nearer to than to the right one, although it passed.
  pub readonly cautions: List<Mistake>,
}

pub fn mark(posed: Problem, hazards: [Hazard], answer: Answer) -> Debrief {
  spec is_right = is_within_tolerance(answer, worked_answer(posed, answer.waypoints(), none))
  spec has_clear_track = every stretch in result.track { hazard.is_clear(stretch.path, hazards) }
  spec has_safe_route = posed.question is not :passage(_)
    or every leg in posed.legs(answer.waypoints()) { hazard.is_clear(leg, hazards) }

  // The debrief shows the answers that were compared, and the track that was sailed.
  claim result.answer == answer
  claim result.right_answer == worked_answer(posed, answer.waypoints(), none)
  claim result.track == posed.conditions.sail(posed.start, posed.orders(answer))

  // An answer within tolerance passes if its track and its route are clear. No other answer does.
  claim (result.verdict is :passed) == (is_right and has_clear_track and has_safe_route)

  // A track that crosses a charted hazard never passes. Its first strike is what's reported.
  claim if result.verdict is :passed {
    every stretch in result.track { hazard.stays_outside(stretch.path, hazards) }
  }

  claim (result.verdict is :aground(_)) == not has_clear_track
  claim if result.verdict is :aground(strike) {
    hazard.is_first_strike(strike, result.track, hazards)
  }

  // Nor does a passage whose route touches one. Unless the boat strikes, the first touch is
  // reported.
  claim if result.verdict is :passed and posed.question is :passage(_) {
    every leg in posed.legs(answer.waypoints()) { hazard.stays_outside(leg, hazards) }
  }

  claim (result.verdict is :unsafe_route(_)) == (has_clear_track and not has_safe_route)
  claim if result.verdict is :unsafe_route(crossing) {
    hazard.is_first_crossing(crossing, posed.legs(answer.waypoints()), hazards)
  }

  // A mistake is named only if the problem has that step, and making it reproduces the answer. A
  // wrong answer has every such slip named, and a right one has none.
  claim every mistake in result.mistakes {
    mistake.slip.is_possible(posed) and fits(posed, answer, mistake)
  }

  claim if is_right {
    result.mistakes.is_empty()
  } else {
    names_all_that_fit(posed, answer, result.mistakes)
  }

  claim is_in_order_tried(result.mistakes)

  // A pass is cautioned for just the slips that would explain it better than faultless working
  // does, nearest first. No other answer is cautioned.
  claim every mistake: Mistake {
    result.cautions.has(mistake)
      == (result.verdict is :passed and explains_better(posed, answer, mistake))
  }

  claim is_nearest_first(posed, answer, result.cautions)

  // Nobody is cautioned for exactly right figures, or for a slip that doesn't give their own.
  claim if answer == result.right_answer { result.cautions.is_empty() }
  claim every mistake in result.cautions { fits(posed, answer, mistake) }

  right_answer = worked_answer(posed, answer.waypoints(), none)
  is_accurate = agrees(answer, right_answer)
  track = posed.conditions.sail(posed.start, posed.orders(answer))
  verdict: Verdict = if hazard.first_strike(track, hazards) is some(strike) {
    :aground(strike)
  } else if hazard.first_crossing(posed.plotted_route(answer), hazards) is some(crossing) {
    :unsafe_route(crossing)
  } else if is_accurate {
    :passed
  } else {
    :wide
  }

  mistakes: List<Mistake> = if is_accurate { [] } else { diagnose(posed, answer) }
  cautions: List<Mistake> = if verdict is :passed { cautions_for(posed, answer) } else { [] }

  prove cautions.is_empty() or explains_better(posed, answer, cautions[0])
  Debrief { answer, right_answer, track, verdict, mistakes, cautions }
}

// How long the boat sails before her orders run out, or she strikes.
pub fn Debrief.minutes_afloat(self) -> F64 {
  if @verdict is :aground(strike) { strike.minute } else { F64(@track.sum(it => it.minutes)) }
}
