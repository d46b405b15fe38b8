import ../chart/tables
import ./problem { Answer }
import ./replay
import ./syllabus { Assignment }
import ./tides
import ./tolerance

// The answers that are only just within tolerance of the right one.
fn barely_right(right: Answer) -> List<Answer> {
  match right {
    :position(point) =>
      List.filled_by(8, i => Answer.position(point.moved(polar(45.0 * F64(i), 199.0))))
    :plan(_, orders) => [-2, 2].map(degrees => {
      minutes = orders[0].minutes + tolerance.time_tolerance(orders[0].minutes)
      Answer.plan([], [Order { heading: bearing.wrap(orders[0].heading + degrees), minutes }])
    })
  }
}

// Navigator has the chart's own tables wherever it should, and the other levels have none.
fn has_right_tables(posed: Problem, number: ChartNumber, exercise: Exercise, level: Level) -> Bool {
  (given, tide) = (posed.conditions.deviation, posed.conditions.tide)
  if level != :navigator or exercise == :fix { return given is :fixed(_) and tide is :given(_) }
  if given != :by_card(tables.card(number)) { return false }
  if exercise == :heading { return posed.conditions.stream().rate == 0 }
  :by_table(almanac) = tide else return false

  minutes = if exercise == :passage {
    0
  } else {
    posed.orders(slip.worked_answer(posed, [], none))[0].minutes
  }

  ends_at = almanac.leaves.in_ut() + minutes
  almanac.diamond == tables.diamond(number)
    and ends_at < almanac.high_water + 60 * almanac.hour() + 30
    and almanac.leaves.clock + minutes < 24 * 60
}

// slow/every_chart.sh asks this of every chart that there is.
fn is_sound(paper: Paper, exercise: Exercise, level: Level) -> Bool {
  (printed, posed) = (paper.printed, paper.problem(exercise, level))
  right = slip.worked_answer(posed, posed.safe_waypoints(), none)
  debrief = marking.mark(posed, printed.hazards, right)
  end = debrief.track[debrief.track.size - 1].path.to
  if debrief.verdict is not :passed or end.distance_to(posed.goal.position) > 0.2 * mile {
    return false
  }

  if not has_right_tables(posed, printed.number, exercise, level) { return false }
  if exercise == :passage {
    marking.mark(posed, printed.hazards, slip.worked_answer(posed, [], none)).verdict is :aground(_)
  } else {
    barely_right(right)
      .all(answer => marking.mark(posed, printed.hazards, answer).verdict is :passed)
  }
}

fn unsound_problems(number: ChartNumber) -> List<Assignment> {
  paper = Paper(number)
  Exercise.all
    .flat_map(exercise => Level.all.map(level => Assignment { chart: number, exercise, level }))
    .filter(it => not is_sound(paper, it.exercise, it.level))
}

test "a right answer reaches the buoy, and a passage can't be sailed straight" {
  expect unsound_problems(each(1..=40)) == []
}

test "charts that once had no room for an exercise, or a hazard that the direct route only grazed" {
  expect unsound_problems(
    each(94, 2401, 3893, 6152, 199, 1884, 3570, 5017, 1036, 3048, 9096, 66, 74)
  ) == []
}

test "each level brings in its own correction" {
  paper = Paper(3)
  set_at = Level.all.map(level => paper.problem(:steer, level).conditions)
  expect set_at.map(it => it.variation) == [paper.printed.variation; 4]
  expect set_at.map(it => it.deviation != :fixed(0)) == [false, true, true, true]
  expect set_at.map(it => it.wind.leeway != 0) == [false, false, true, true]
  expect set_at.map(it => it.tide is :by_table(_)) == [false, false, false, true]
}

// On chart 1370, rounding once left the right passage 0.23 miles from the buoy.
test "charts on which a Navigator problem takes many draws, or once missed the buoy" {
  (number, exercise) = each(
    (1370, Exercise.passage),
    (3390, Exercise.passage),
    (6068, Exercise.fix),
    (9432, Exercise.steer),
    (9300, Exercise.estimate),
  )

  expect is_sound(Paper(number), exercise, :navigator)
}

// Along the track, the tidal triangle would be too thin to draw.
test "at every level, the stream sets across the way to the buoy" {
  paper = Paper(each(1..=10))
  for level in Level.all {
    posed = paper.problem(:steer, level)
    to_buoy = posed.start.run_to(posed.goal.position).bearing()
    expect 35 <= bearing.gap(posed.conditions.stream().set, to_buoy) <= 135
  }
}

test "about half of Navigator's days are on summer time, and most are between neaps and springs" {
  set_time_limit(120s)
  var days = List<tides.Almanac>()
  for number in 1..=50 {
    paper = Paper(number)
    for exercise in Exercise.all {
      if paper.problem(exercise, :navigator).conditions.tide is :by_table(day) { days.push(day) }
    }
  }

  at_neaps = days.count(it => it.range == it.diamond.neap_range)
  at_springs = days.count(it => it.range == it.diamond.spring_range)
  expect days.size == 150 and 60 <= days.count(it => it.leaves.is_summer_time) <= 90
  expect 8 <= at_neaps <= 30 and 8 <= at_springs <= 30
  expect Set.of(days.map(it => it.hour())).size == 11
}

test "the exercises run on from chart to chart, and round from the last chart to the first" {
  last = Assignment { chart: 9999, exercise: :steer, level: :mate }.next()
  expect last == Assignment { chart: 9999, exercise: :passage, level: :mate }
  expect last.next() == Assignment { chart: 1, exercise: :heading, level: :mate }
}

// This looks for a hazard in another way than the marking does, by stepping along the track.
test "on any heading, the boat is stopped before she's ever inside a hazard" {
  paper = Paper(2)
  (posed, hazards) = (paper.problem(:passage, :mate), paper.printed.hazards)
  for heading in 0..360 {
    orders = [
      Order { heading, minutes: 20 },
      Order { heading: bearing.wrap(7 * heading), minutes: 999 },
    ]
    debrief = marking.mark(posed, hazards, :plan(posed.safe_waypoints(), orders))
    expect debrief.verdict is :aground(_)
    for step in 0..20 {
      minute = debrief.minutes_afloat() * F64(step) / 20.0
      boat = replay.scene_at(posed.start, debrief.track, minute).boat
      expect sheet.holds(boat.vector()) and not hazards.any(it => it.outline.encloses(boat))
    }
  }
}

// The direct line, the safe route, and routes of two to four legs that stray from the direct line.
fn trial_routes(posed: Problem, seed: Int) -> List<List<Point>> {
  var rng = random.new(seed), routes: List<List<Point>> = [[], posed.safe_waypoints()]
  direct = posed.start.run_to(posed.goal.position)
  for count in [1, 1, 2, 2, 3, 3] {
    routes.push(List.filled_by(count, i => {
      stray = polar(spread(edit rng, 0.0, 360.0), spread(edit rng, 0.0, mile))
      posed.start.moved(direct * F64(i + 1) / F64(count + 1) + stray)
    }))
  }

  routes
}

test "no heading that's within tolerance passes a route that has a step inside a hazard" {
  number = each(1..=12)
  paper = Paper(number)
  hazards = paper.printed.hazards
  var unsafe_routes = 0
  for level in Level.all {
    posed = paper.problem(:passage, level)
    for waypoints in trial_routes(posed, number) {
      steps = posed.legs(waypoints)
        .flat_map(leg => List.filled_by(50, i => Point.nearest(leg.line().at(F64(i) / 50.0))))
      if not steps.any(step => hazards.any(it => it.outline.encloses(step))) { continue }
      unsafe_routes += 1
      right = posed.orders(slip.worked_answer(posed, waypoints, none))
      for error in -2..=2 {
        orders = right.map(it => Order { ..it, heading: bearing.wrap(it.heading + error) })
        expect marking.mark(posed, hazards, :plan(waypoints, orders)).verdict is not :passed
      }
    }
  }

  expect unsafe_routes > 0
}

test "on a real problem, each slip fails and is named, and those that aren't tried add nothing" {
  paper = Paper(each(1..=10))
  for exercise in Exercise.all {
    for level in Level.all {
      posed = paper.problem(exercise, level)
      right = slip.worked_answer(posed, posed.safe_waypoints(), none)
      for made in Slip.all {
        answer = slip.worked_answer(posed, posed.safe_waypoints(), Mistake { slip: made })
        debrief = marking.mark(posed, paper.printed.hazards, answer)
        if made.is_possible(posed) {
          expect debrief.verdict is not :passed and debrief.mistakes.has(Mistake { slip: made })
        } else if made == :both_backward {
          // With no deviation to apply, this is just the variation.
          expect debrief.mistakes.has(Mistake { slip: :variation_backward })
        } else {
          expect answer == right
        }
      }
    }
  }
}
