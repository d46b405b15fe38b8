// Which of the slips that fit a wrong answer is the likeliest.
import ./geometry { Point }
import ./marking { Debrief }
import ./problem { Answer, Problem }
import ./slip { Mistake, worked_answer }

// There's more than one likeliest slip only if they tie.
pub data Ranking { likeliest: List<Mistake>, less_likely: List<Mistake> }

// The debrief's own list keeps its order, since that's what the logbook records.
pub fn rank(posed: Problem, debrief: Debrief) -> Ranking {
  answer = debrief.answer
  listed = debrief.mistakes.sorted_by(it => gap_to(posed, answer, it))
  leading = listed.count(it => gap_to(posed, answer, it) == gap_to(posed, answer, listed[0]))
  Ranking { likeliest: listed[..leading], less_likely: listed[leading..] }
}

// How far an answer is from the figures that are printed with a slip.
fn gap_to(posed: Problem, answer: Answer, mistake: Mistake) -> Int {
  match (answer, worked_answer(posed, answer.waypoints(), mistake)) {
    (:position(pin), :position(slipped)) => hundredths_apart(pin, slipped)
    (_, slipped) => marking.gap(answer, slipped)
  }
}

// The distance to the nearest hundredth of a mile, with halves up.
fn hundredths_apart(a: Point, b: Point) -> Int {
  thousandths = ((a.x - b.x) * (a.x - b.x) + (a.y - b.y) * (a.y - b.y)).isqrt()
  (thousandths + 5) / 10
}
