// Which of the slips that fit a wrong answer is the likeliest.
import ./gaps { gap_to, is_nearest_first, nearest_first }
import ./marking { Debrief }
import ./problem { Problem }
import ./slip { Mistake, worked_answer }

// There's more than one likeliest slip only if they tie.
pub data Ranking { likeliest: List<Mistake>, less_likely: List<Mistake> }

// The debrief's own list keeps its order, since that's what the logbook records.
pub fn rank(posed: Problem, debrief: Debrief) -> Ranking {
  // Every slip that fits is listed, once, and no other is. The nearest come first.
  spec shown = result.likeliest + result.less_likely
  claim is_permutation(shown, debrief.mistakes)
  claim is_nearest_first(posed, debrief.answer, shown)

  // The nearest slips all lead, and only those do.
  claim result.likeliest.is_empty() == debrief.mistakes.is_empty()
  claim every leader in result.likeliest {
    every other in debrief.mistakes {
      gap_to(posed, debrief.answer, leader) <= gap_to(posed, debrief.answer, other)
    }
  }

  claim every leader in result.likeliest {
    every other in result.less_likely {
      gap_to(posed, debrief.answer, leader) < gap_to(posed, debrief.answer, other)
    }
  }

  // A learner is never steered away from a slip that gives their very figures.
  claim every other in result.less_likely {
    worked_answer(posed, debrief.answer.waypoints(), other) != debrief.answer
  }

  answer = debrief.answer
  listed = nearest_first(posed, answer, debrief.mistakes)
  leading = listed.find_where(it => gap_to(posed, answer, it) > gap_to(posed, answer, listed[0]))
    else listed.size
  Ranking { likeliest: listed[..leading], less_likely: listed[leading..] }
}
