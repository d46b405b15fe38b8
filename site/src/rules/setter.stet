// Sets a chart's problems, by drawing random ones until they're fair.
import random { Rng }
import ../chart/chart { Chart, ChartNumber }
import ../chart/sheet
import ../chart/survey
import ./bearing { Bearing }
import ./chance { either_way, spread }
import ./fairness
import ./geometry { Point }
import ./marking
import ./navigation { Conditions, Order, Stream, Wind }
import ./problem { Problem, Question, Sight }
import ./recipe { Recipe }
import ./slip { Mistake, Slip }
import ./syllabus { Exercise, Level }
import ./tabling { Tabling }
import ./vector { mile, polar }

const most_draws = 10_000

// How many fair problems are looked at, in the hope of one where a slip would put the boat aground.
const shortlist = 6

// These levels' problems decide which coast a chart has, so no level can ever be added to them.
const first_levels = [Level.crew, :mate, :skipper]

// A chart, with a problem for every exercise at every level. Navigator's are set when they're asked
// for, so that the other levels don't wait for them.
pub type Paper { pub readonly printed: Chart, problems: List<Problem> }

// A few coasts are too cramped for some exercise, and those are thrown away.
pub fn Paper.new(number: ChartNumber) -> Paper {
  claim result.printed.number == number

  var edition = 0
  loop {
    printed = survey.invent(number, edition)
    if set_all(printed) is some(problems) { return Paper { printed, problems } }
    edition += 1
  }
}

pub fn Paper.problem(self, exercise: Exercise, level: Level) -> Problem {
  if level == :navigator {
    set_with_tables(@printed, exercise)
  } else {
    @problems[index_of(exercise, level)]
  }
}

fn index_of(exercise: Exercise, level: Level) -> Int {
  Int(exercise) * first_levels.size + Int(level)
}

fn set_all(printed: Chart) -> List<Problem>? {
  var problems = List<Problem>()
  for exercise in Exercise.all {
    for level in first_levels { problems.push(try set(printed, exercise, level)) }
  }

  problems
}

fn set(printed: Chart, exercise: Exercise, level: Level) -> Problem? {
  var rng = chance.generator(printed.number, :problem(exercise, level))
  recipe = Recipe(level)
  best_of(printed, () => draw(edit rng, printed, exercise, recipe))
}

// The coast can't be thrown away now, so this keeps on drawing. slow/every_chart.sh checks that it
// ends on every chart.
fn set_with_tables(printed: Chart, exercise: Exercise) -> Problem {
  var rng = chance.generator(printed.number, :problem(exercise, :navigator))
  recipe = Recipe(:navigator)
  loop {
    tabled = Tabling(edit rng, printed.number)
    found = best_of(printed, () => {
      tabled.apply(edit rng, try draw(edit rng, printed, exercise, recipe))
    })

    if found is some(posed) { return posed }
  }
}

fn best_of(printed: Chart, next_draw: fn() -> Problem?) -> Problem? {
  var fair = List<Problem>()
  for _ in 0..most_draws {
    posed = next_draw() else continue
    if not fairness.is_fair(posed, printed) { continue }
    if has_teeth(posed, printed) { return posed }
    fair.push(posed)
    if fair.size == shortlist { break }
  }

  fair.pop()
}

fn has_teeth(posed: Problem, printed: Chart) -> Bool {
  [Slip.tide_reversed, Slip.variation_backward].any(classic => {
    answer = slip.worked_answer(posed, posed.safe_waypoints(), Mistake { slip: classic })
    marking.mark(posed, printed.hazards, answer).verdict is :aground(strike)
      and strike.hazard.danger != :uncharted
  })
}

fn draw(edit rng: Rng, printed: Chart, exercise: Exercise, recipe: Recipe) -> Problem? {
  goal = try rng.choice(printed.buoys)
  track = bearing.wrap(rng.below(360))
  (shortest, longest) = match exercise {
    :heading | :estimate => (2.8, 6.5)
    :fix => (1.5, 7.5)
    :steer => recipe.steer_miles
    :passage => (4.5, 8.0)
  }

  miles = spread(edit rng, shortest, longest)
  var start = goal.position.moved(-polar(F64(track), miles * mile))
  if not sheet.holds(start.vector(), inset: 0.6 * mile) { return none }

  conditions = draw_conditions(edit rng, printed, exercise, recipe, track)
  question: Question = match exercise {
    :heading | :steer => :steer
    :fix => :fix(try draw_sights(edit rng, printed, start))
    :estimate => :estimate(Order {
      heading: bearing.wrap(track + either_way(edit rng, 10, 50)),
      minutes: try rng.choice(recipe.estimate_minutes),
    })
    :passage =>
      :passage(start.moved(polar(F64(track + either_way(edit rng, 15, 50)), 0.6 * miles * mile)))
  }

  // Sights are rounded to whole degrees, so the boat is put just where they say that she is.
  if question is :fix(sights) { start = problem.fix_from(sights, conditions.variation) }
  Problem { question, conditions, start, goal }
}

fn draw_conditions(
  edit rng: Rng,
  printed: Chart,
  exercise: Exercise,
  recipe: Recipe,
  track: Bearing,
) -> Conditions {
  var conditions = Conditions { speed: 40 + 5 * rng.below(5), variation: printed.variation }
  if recipe.has_deviation { conditions.deviation = :fixed(either_way(edit rng, 4, 7)) }
  if exercise is :estimate | :steer | :passage {
    set_toward = bearing.wrap(track + either_way(edit rng, 35, 135))
    conditions.tide = :given(Stream { set: set_toward, rate: recipe.weakest_stream + rng.below(9) })
  }

  // A passage is made under engine in a calm, since the learner may lay a leg in any direction.
  if recipe.has_leeway and exercise is :heading | :estimate | :steer {
    compass_point = (track + 360 + either_way(edit rng, 70, 110)) / 45
    conditions.wind = Wind { from: bearing.wrap(45 * compass_point), leeway: 5 + rng.below(6) }
  }

  conditions
}

// Three landmarks whose position lines cut each other at 30° or more.
fn draw_sights(edit rng: Rng, printed: Chart, boat: Point) -> [Sight; 3]? {
  sights = rng.sample(printed.landmarks, 3).map(landmark => {
    magnetic = bearing.to_compass(boat.run_to(landmark.position).bearing(), printed.variation)
    Sight { landmark, magnetic }
  })

  [a, b, c] = sights else return none
  cuts = [(a, b), (b, c), (c, a)].map(((one, other)) => bearing.gap(one.magnetic, other.magnetic))
  if cuts.all(cut => 30 <= cut <= 150) { [a, b, c] } else { none }
}
