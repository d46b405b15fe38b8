// Sails an answer, passes or fails it, and looks for the mistake behind a wrong one.
import ./bearing
import ./geometry { Point }
import ./hazard { Crossing, Hazard, Strike }
import ./navigation { Minutes, Order, Stretch }
import ./problem { Answer, Problem }
import ./slip { Mistake, Slip, worked_answer }

pub const heading_tolerance = 2

// This is a fifth of a mile.
pub const position_tolerance = 200

pub type Verdict = passed | wide | aground(Strike) | unsafe_route(Crossing)

// Only `mark` can make one of these, so every debrief keeps that function's claims.
pub type Debrief {
  pub readonly answer: Answer,
  pub readonly right_answer: Answer,
  pub readonly track: List<Stretch>,
  pub readonly verdict: Verdict,
  pub readonly mistakes: List<Mistake>,

  // The slips that the answer is nearer to than to the right one, although it passed.
  pub readonly cautions: List<Slip>,
}

pub fn mark(posed: Problem, hazards: [Hazard], answer: Answer) -> Debrief {
  // A track that crosses a charted hazard never passes.
  spec has_clear_track = every stretch in result.track { hazard.is_clear(stretch.path, hazards) }
  claim if result.verdict is :passed { has_clear_track }
  claim if result.verdict is :passed {
    every stretch in result.track { hazard.stays_outside(stretch.path, hazards) }
  }

  // Nor does a passage whose plotted route touches one, wherever the boat went.
  spec has_safe_route = posed.question is not :passage(_)
    or every leg in posed.legs(answer.waypoints()) { hazard.is_clear(leg, hazards) }
  claim if result.verdict is :passed { has_safe_route }
  claim if result.verdict is :passed and posed.question is :passage(_) {
    every leg in posed.legs(answer.waypoints()) { hazard.stays_outside(leg, hazards) }
  }

  claim result.track == posed.conditions.sail(posed.start, posed.orders(answer))
  claim navigation.is_unbroken(result.track, posed.start)

  // The debrief shows the same answers that were compared.
  claim result.answer == answer
  claim result.right_answer == worked_answer(posed, answer.waypoints(), none)

  // A mistake is named only if making it gives the learner's answer, to within tolerance.
  claim every mistake in result.mistakes {
    is_within_tolerance(answer, worked_answer(posed, answer.waypoints(), mistake))
  }

  // Nor is anyone accused of getting wrong a step that their problem doesn't have.
  claim every mistake in result.mistakes { mistake.slip.is_possible(posed) }

  // A wrong answer never passes. A right one is accused of nothing, and fails only by a hazard.
  spec is_right = is_within_tolerance(answer, worked_answer(posed, answer.waypoints(), none))
  claim if is_right {
    result.mistakes.is_empty() and result.verdict is not :wide
  } else {
    result.verdict is not :passed
  }

  claim if is_right and has_clear_track and has_safe_route { result.verdict is :passed }

  // Every slip that would explain a wrong answer is named.
  claim is_right or names_all_that_fit(posed, answer, result.mistakes)

  // An answer that passes is cautioned for just the slips that would explain it better than
  // faultless working does, nearest first. No other answer is cautioned.
  claim every slip: Slip {
    result.cautions.has(slip)
      == (result.verdict is :passed and explains_better(posed, answer, slip))
  }

  claim is_nearest_first(posed, answer, result.cautions)

  // Nobody passes without a word on a slip's very figures, unless those are as good as right.
  claim every slip: Slip {
    if slip.is_possible(posed)
        and answer == worked_answer(posed, answer.waypoints(), Mistake { slip }) {
      result.verdict is not :passed
        or result.cautions.has(slip)
        or gap(answer, result.right_answer) == 0
    }
  }

  // Nobody is cautioned for exactly right figures, or for a slip that doesn't give their own.
  claim if answer == result.right_answer { result.cautions.is_empty() }
  claim every slip in result.cautions { fits(posed, answer, Mistake { slip }) }

  // Whatever the figures, a strike is reported first, and then an unsafe route.
  claim (result.verdict is :aground(_)) == not has_clear_track
  claim (result.verdict is :unsafe_route(_)) == (has_clear_track and not has_safe_route)

  // Either names the first hazard that's touched, with the right place, and minute or leg.
  claim if result.verdict is :aground(strike) {
    hazard.is_first_strike(strike, result.track, hazards)
  }

  claim if result.verdict is :unsafe_route(crossing) {
    hazard.is_first_crossing(crossing, posed.legs(answer.waypoints()), hazards)
  }

  right_answer = worked_answer(posed, answer.waypoints(), none)
  is_accurate = agrees(answer, right_answer)
  track = posed.conditions.sail(posed.start, posed.orders(answer))
  verdict: Verdict = if hazard.first_strike(track, hazards) is some(strike) {
    :aground(strike)
  } else if hazard.first_crossing(posed.plotted_route(answer), hazards) is some(crossing) {
    :unsafe_route(crossing)
  } else if is_accurate {
    :passed
  } else {
    :wide
  }

  mistakes: List<Mistake> = if is_accurate { [] } else { diagnose(posed, answer) }
  cautions: List<Slip> = if verdict is :passed {
    nearest_first(posed, answer, nearer_slips(posed, answer))
  } else {
    []
  }

  prove cautions.is_empty() or explains_better(posed, answer, cautions[0])
  Debrief { answer, right_answer, track, verdict, mistakes, cautions }
}

spec fn fits(posed: Problem, answer: Answer, mistake: Mistake) -> Bool {
  is_within_tolerance(answer, worked_answer(posed, answer.waypoints(), mistake))
}

// A slip that fits when it's made throughout is named as that. One that fits on a leg is named too.
spec fn names_all_that_fit(posed: Problem, answer: Answer, named: [Mistake]) -> Bool {
  every slip: Slip {
    if slip.is_possible(posed) { is_named_if_it_fits(posed, answer, named, slip) }
  }
}

spec fn is_named_if_it_fits(posed: Problem, answer: Answer, named: [Mistake], slip: Slip) -> Bool {
  if fits(posed, answer, Mistake { slip }) { return named.has(Mistake { slip }) }
  every leg in 0..=answer.waypoints().size {
    if fits(posed, answer, Mistake { slip, only_leg: leg }) { named.any(it => it.slip == slip) }
  }
}

spec fn explains_better(posed: Problem, answer: Answer, slip: Slip) -> Bool {
  slip.is_possible(posed)
    and fits(posed, answer, Mistake { slip })
    and gap_to(posed, answer, Mistake { slip })
      < gap(answer, worked_answer(posed, answer.waypoints(), none))
}

// Slips that tie are in the order that they're tried.
spec fn is_nearest_first(posed: Problem, answer: Answer, listed: [Slip]) -> Bool {
  every later in 0..listed.size {
    every earlier in 0..later {
      (gap_to(posed, answer, Mistake { slip: listed[earlier] }), Int(listed[earlier]))
        <= (gap_to(posed, answer, Mistake { slip: listed[later] }), Int(listed[later]))
    }
  }
}

spec fn degrees_and_minutes_apart(given: Answer, worked: Answer) -> Int {
  claim result >= 0 and if given == worked { result == 0 }

  (:plan(_, a), :plan(_, b)) = (given, worked) else return 0
  range_list(0, min(a.size, b.size)).sum(i => {
    degrees = (a[i].heading - b[i].heading).abs()
    min(degrees, 360 - degrees) + (a[i].minutes - b[i].minutes).abs()
  })
}

// The tolerances as the page states them. They're written out again here so that a slip in
// `agrees`, or in its constants, can't change what the claims mean.
spec fn is_within_tolerance(given: Answer, worked: Answer) -> Bool {
  match (given, worked) {
    (:position(a), :position(b)) =>
      (a.x - b.x) * (a.x - b.x) + (a.y - b.y) * (a.y - b.y) <= 200 * 200
    (:plan(_, a), :plan(_, b)) => a.size == b.size and every i in 0..a.size { is_close(a[i], b[i]) }
    else => false
  }
}

spec fn is_close(given: Order, worked: Order) -> Bool {
  is_heading_close(given, worked) and is_time_close(given, worked)
}

pub spec fn is_heading_close(given: Order, worked: Order) -> Bool {
  degrees = (given.heading - worked.heading).abs()
  degrees <= 2 or degrees >= 358
}

pub spec fn is_time_close(given: Order, worked: Order) -> Bool {
  minutes = (given.minutes - worked.minutes).abs()
  minutes <= 2 or minutes * 100 <= worked.minutes * 5
}

pub fn agrees(given: Answer, worked: Answer) -> Bool {
  claim result == is_within_tolerance(given, worked)

  match (given, worked) {
    (:position(a), :position(b)) => positions_agree(a, b)
    (:plan(_, a), :plan(_, b)) => {
      if a.size != b.size { return false }
      for i in 0..a.size {
        if not (headings_agree(a[i], b[i]) and times_agree(a[i], b[i])) { return false }
      }

      true
    }
    else => false
  }
}

pub fn positions_agree(a: Point, b: Point) -> Bool {
  (a.x - b.x) * (a.x - b.x) + (a.y - b.y) * (a.y - b.y) <= position_tolerance * position_tolerance
}

pub fn headings_agree(given: Order, worked: Order) -> Bool {
  bearing.gap(given.heading, worked.heading) <= heading_tolerance
}

pub fn times_agree(given: Order, worked: Order) -> Bool {
  (given.minutes - worked.minutes).abs() <= time_tolerance(worked.minutes)
}

// Two minutes, or one part in twenty of a long leg.
pub fn time_tolerance(minutes: Minutes) -> Int { max(2, minutes / 20) }

// Every slip that would explain the answer, whether it's made throughout or on a single leg.
fn diagnose(posed: Problem, answer: Answer) -> List<Mistake> {
  claim every mistake in result {
    mistake.slip.is_possible(posed) and fits(posed, answer, mistake)
  }

  claim names_all_that_fit(posed, answer, result)

  var found = List<Mistake>()
  for tried, suspect in Slip.all {
    invariant every slip: Slip {
      if Int(slip) < tried and slip.is_possible(posed) {
        is_named_if_it_fits(posed, answer, found, slip)
      }
    }

    if suspect.is_possible(posed) and way_that_fits(posed, answer, suspect) is some(way) {
      found.push(way)
    }
  }

  found
}

fn way_that_fits(posed: Problem, answer: Answer, slip: Slip) -> Mistake? {
  claim if result is some(way) { way.slip == slip and fits(posed, answer, way) }
  claim if fits(posed, answer, Mistake { slip }) { result == Mistake { slip } }
  claim every leg in 0..=answer.waypoints().size {
    if fits(posed, answer, Mistake { slip, only_leg: leg }) { result is not none }
  }

  waypoints = answer.waypoints()
  if agrees(answer, worked_answer(posed, waypoints, Mistake { slip })) { return Mistake { slip } }
  for leg in 0..waypoints.size + 1 {
    way = Mistake { slip, only_leg: leg }
    if agrees(answer, worked_answer(posed, waypoints, way)) { return way }
  }

  none
}

// The slips that, made on every leg, reproduce the answer more nearly than faultless working does.
fn nearer_slips(posed: Problem, answer: Answer) -> List<Slip> {
  claim every slip: Slip { result.has(slip) == explains_better(posed, answer, slip) }

  waypoints = answer.waypoints()
  gap_from_right = gap(answer, worked_answer(posed, waypoints, none))
  Slip.all.filter(slip => {
    if not slip.is_possible(posed) { return false }
    slipped = worked_answer(posed, waypoints, Mistake { slip })
    agrees(answer, slipped) and gap(answer, slipped) < gap_from_right
  })
}

fn nearest_first(posed: Problem, answer: Answer, slips: [Slip]) -> List<Slip> {
  claim every slip: Slip { result.has(slip) == slips.has(slip) }
  claim is_nearest_first(posed, answer, result)

  slips.sorted_by(slip => (gap_to(posed, answer, Mistake { slip }), Int(slip)))
}

// How far an answer is from the figures that are printed with a slip.
pub fn gap_to(posed: Problem, answer: Answer, mistake: Mistake) -> Int {
  claim is_gap(result, answer, worked_answer(posed, answer.waypoints(), mistake))

  gap(answer, worked_answer(posed, answer.waypoints(), mistake))
}

// The hundredths of a mile between two positions, or the degrees and minutes between two plans,
// added up over their legs.
pub fn gap(given: Answer, worked: Answer) -> Int {
  claim is_gap(result, given, worked)
  claim result >= 0 and if given == worked { result == 0 }

  if (given, worked) is (:position(pin), :position(other)) { return hundredths_apart(pin, other) }
  (:plan(_, a), :plan(_, b)) = (given, worked) else panic("the answers are of different forms")
  var total = 0
  for i in 0..a.size {
    total += bearing.gap(a[i].heading, b[i].heading) + (a[i].minutes - b[i].minutes).abs()
  }

  total
}

spec fn is_gap(measured: Int, given: Answer, worked: Answer) -> Bool {
  if (given, worked) is (:position(a), :position(b)) {
    is_rounded_distance(measured, a, b)
  } else {
    measured == degrees_and_minutes_apart(given, worked)
  }
}

// The distance to the nearest hundredth of a mile, with halves up.
fn hundredths_apart(a: Point, b: Point) -> Int {
  claim is_rounded_distance(result, a, b)

  thousandths = ((a.x - b.x) * (a.x - b.x) + (a.y - b.y) * (a.y - b.y)).isqrt()
  (thousandths + 5) / 10
}

// The distance, in thousandths of a mile, is from 5 below this many hundredths to just under 5
// above.
spec fn is_rounded_distance(hundredths: Int, a: Point, b: Point) -> Bool {
  square = (a.x - b.x) * (a.x - b.x) + (a.y - b.y) * (a.y - b.y)
  (least, limit) = (max(0, 10 * hundredths - 5), 10 * hundredths + 5)
  hundredths >= 0 and least * least <= square < limit * limit
}

// How long the boat sails before her orders run out, or she strikes.
pub fn Debrief.minutes_afloat(self) -> F64 {
  if @verdict is :aground(strike) { strike.minute } else { F64(@track.sum(it => it.minutes)) }
}
