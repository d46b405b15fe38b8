// How far an answer is from worked figures, which decides the order that slips are listed in.
import ./bearing
import ./geometry { Point }
import ./problem { Answer, Problem }
import ./slip { Mistake, worked_answer }

pub fn nearest_first(posed: Problem, answer: Answer, mistakes: [Mistake]) -> List<Mistake> {
  claim is_permutation(result, mistakes)
  claim is_nearest_first(posed, answer, result)

  mistakes.sorted_by(it => (gap_to(posed, answer, it), Int(it.slip)))
}

// Nothing is further from the answer than one that comes after it. Slips that tie are in the order
// that they're tried.
pub spec fn is_nearest_first(posed: Problem, answer: Answer, listed: [Mistake]) -> Bool {
  every later in 0..listed.size {
    every earlier in 0..later {
      (gap_to(posed, answer, listed[earlier]), Int(listed[earlier].slip))
        <= (gap_to(posed, answer, listed[later]), Int(listed[later].slip))
    }
  }
}

// How far an answer is from the figures that are printed with a slip.
pub fn gap_to(posed: Problem, answer: Answer, mistake: Mistake) -> Int {
  claim is_gap(result, answer, worked_answer(posed, answer.waypoints(), mistake))

  gap(answer, worked_answer(posed, answer.waypoints(), mistake))
}

// The hundredths of a mile between two positions, or the degrees and minutes between two plans,
// added up over their legs.
pub fn gap(given: Answer, worked: Answer) -> Int {
  claim is_gap(result, given, worked)
  claim result >= 0 and if given == worked { result == 0 }

  if (given, worked) is (:position(pin), :position(other)) { return hundredths_apart(pin, other) }
  (:plan(_, a), :plan(_, b)) = (given, worked) else panic("the answers are of different forms")
  var total = 0
  for i in 0..a.size {
    total += bearing.gap(a[i].heading, b[i].heading) + (a[i].minutes - b[i].minutes).abs()
  }

  total
}

// The distance to the nearest hundredth of a mile, with halves up.
fn hundredths_apart(a: Point, b: Point) -> Int {
  claim is_rounded_distance(result, a, b)

  thousandths = ((a.x - b.x) * (a.x - b.x) + (a.y - b.y) * (a.y - b.y)).isqrt()
  (thousandths + 5) / 10
}

spec fn is_gap(measured: Int, given: Answer, worked: Answer) -> Bool {
  if (given, worked) is (:position(a), :position(b)) {
    is_rounded_distance(measured, a, b)
  } else {
    measured == degrees_and_minutes_apart(given, worked)
  }
}

spec fn degrees_and_minutes_apart(given: Answer, worked: Answer) -> Int {
  claim result >= 0 and if given == worked { result == 0 }

  (:plan(_, a), :plan(_, b)) = (given, worked) else return 0
  range_list(0, min(a.size, b.size)).sum(i => {
    degrees = (a[i].heading - b[i].heading).abs()
    min(degrees, 360 - degrees) + (a[i].minutes - b[i].minutes).abs()
  })
}

// The distance, in thousandths of a mile, is from 5 below this many hundredths to just under 5
// above.
spec fn is_rounded_distance(hundredths: Int, a: Point, b: Point) -> Bool {
  square = (a.x - b.x) * (a.x - b.x) + (a.y - b.y) * (a.y - b.y)
  (least, limit) = (max(0, 10 * hundredths - 5), 10 * hundredths + 5)
  hundredths >= 0 and least * least <= square < limit * limit
}
