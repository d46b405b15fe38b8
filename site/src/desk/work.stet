// All that a learner has done toward one problem.
import json { Json }
import extra/undo { History }
import ../chart/sheet
import ../rules/geometry { Point, Segment }
import ../rules/hazard { Hazard }
import ../rules/logbook { Entry }
import ../rules/marking { Debrief }
import ../rules/problem { Problem, leg_of }
import ../rules/setter { Paper }
import ../rules/syllabus { Assignment }
import ../rules/vector { Vector, mile }
import ../words/report
import ./draft { Draft, Leg }
import ./instruments { Dividers, ParallelRules }
import ./pencil { Mark }

part proofs/undo

pub type Work {
  pub readonly assignment: Assignment,
  pub readonly paper: Frozen<Paper>,
  pub readonly posed: Problem,
  charted_points: List<Vector>,
  pub rules: ParallelRules,
  pub dividers: Dividers,
  pub readonly marks: List<Mark> = [],
  pub written: Draft,
  history: History<Stage> = History<Stage>.new(),
  latest_step: Step = :pencil,

  // This is there from when the answer is sailed until the learner goes back to the plot.
  pub readonly debrief: Debrief? = none,
  pub shows_working: Bool = false,
}
  // The chart and the problem are the ones that the assignment names.
  claim @paper.printed.number == @assignment.chart
  claim @posed == @paper.problem(@assignment.exercise, @assignment.level)
  // A debrief is always what `mark` makes of its answer, on this problem and this chart's hazards.
  claim if @debrief is some(shown) {
    identical(shown, marking.mark(@posed, @paper.printed.hazards, shown.answer))
  }
  claim if @debrief is some(shown) and shown.verdict is :passed {
    is_safe(shown, @posed, @paper.printed.hazards)
  }
  // There's always room to remember a step.
  claim @history.max_steps > 0

// A step changes the pencil marks, or adds or removes the waypoint at an index.
type Step = pencil | waypoint(Int)

// The plot as it stood between two steps, with the first of those.
data Stage { marks: List<Mark>, legs: List<Leg>, latest_step: Step }

// The track is clear of the hazards, and in a passage, so is the route.
spec fn is_safe(shown: Debrief, posed: Problem, hazards: [Hazard]) -> Bool {
  (every stretch in shown.track { hazard.is_clear(stretch.path, hazards) })
    and if posed.question is :passage(_) {
      shown.answer is :plan(waypoints, _)
        and every i in 0..=waypoints.size { hazard.is_clear(leg_of(posed, waypoints, i), hazards) }
    }
}

pub fn Work.new(assignment: Assignment) -> Work {
  claim result.assignment == assignment and result.debrief is none

  begin(Frozen.of(Paper(assignment.chart)), assignment)
}

// Fresh work on another problem. A chart takes a while to invent, so this shares it if it can.
pub fn Work.another(self, assignment: Assignment) -> Work {
  claim result.assignment == assignment and result.debrief is none

  if assignment.chart == @assignment.chart { begin(@paper, assignment) } else { Work(assignment) }
}

// The rules start on the rose, and the dividers on the latitude scale that's further from it.
fn begin(paper: Frozen<Paper>, assignment: Assignment) -> Work {
  proved require paper.printed.number == assignment.chart

  posed = paper.problem(assignment.exercise, assignment.level)
  rose = paper.printed.rose.vector()
  var charted_points = paper.printed.places().map(it => it.position.vector()) + [rose]

  // In a fix, an instrument that settled on the start would give the answer away.
  if posed.question is not :fix(_) { charted_points.push(posed.start.vector()) }

  dividers = if rose.x > sheet.middle.x {
    Dividers { needle: Vector { y: 4.0 * mile }, spread: Vector { y: mile } }
  } else {
    Dividers { needle: Vector { x: sheet.width, y: 5.0 * mile }, spread: Vector { y: -mile } }
  }

  Work {
    assignment,
    paper,
    posed,
    charted_points,
    rules: ParallelRules { ring: rose, degrees: 40.0 },
    dividers,
    written: Draft(posed),
  }
}

// What the learner has drawn and written, which is the part of their work that outlasts a reload.
pub data Plot { marks: List<Mark>, written: Draft } where written.legs.size > 0
pub Plot is Json { is_saved = true }

pub fn Work.plot(self) -> Plot { Plot { marks: @marks, written: @written } }

pub fn Work.resume(edit self, earlier: Plot) {
  @marks = earlier.marks
  @written = earlier.written
}

// This fails with a Complaint if the draft isn't ready.
pub fn Work.sail(edit self) {
  claim @assignment == old @assignment and @written == old @written
  claim if succeeds {
    @debrief is some(shown) and @written.answer(@posed) returns given and shown.answer == given
  }

  // The waypoints that are judged are the ones that the learner plotted.
  claim if succeeds and @posed.question is :passage(_) { @waypoints() == @written.waypoints() }

  @debrief = marking.mark(@posed, @paper.printed.hazards, @written.answer(@posed))
}

pub fn Work.return_to_plot(edit self) { @debrief = none }

pub fn Work.log_entry(self, now: Moment) -> Entry? {
  claim if result is some(entry) { @is_recorded_by(entry) } else { @debrief is none }

  shown = try @debrief
  slips = shown.mistakes.map(it => it.slip)
  Entry(now, @assignment, shown.verdict is :passed, report.headline(shown.verdict), slips)
}

// The entry is for this problem, and says what its debrief does.
pub spec fn Work.is_recorded_by(self, entry: Entry) -> Bool {
  @debrief is some(shown)
    and entry.assignment == @assignment
    and entry.has_passed == (shown.verdict is :passed)
    and entry.has_passed == (entry.headline == "Passed")
    and entry.slips == shown.mistakes.map(it => it.slip)
}

// The waypoints to draw. In a debrief, those are the ones that were judged.
pub fn Work.waypoints(self) -> List<Point> {
  claim if @debrief is none { result == @written.waypoints() }

  if @debrief is some(shown) { shown.answer.waypoints() } else { @written.waypoints() }
}

// The points that a passage's route is drawn through.
pub fn Work.route(self) -> List<Point> {
  // Beside a pass, the route that's drawn is clear of every hazard on the chart that's open.
  claim if @posed.question is :passage(_) and @debrief?.verdict is some(:passed) {
    every i in 1..result.size {
      hazard.is_clear(Segment { from: result[i - 1], to: result[i] }, @paper.printed.hazards)
    }
  }

  claim result == [@posed.start] + @waypoints() + [@posed.goal.position]

  @posed.stops(@waypoints())
}

// The points that an instrument settles on when it's brought near.
pub fn Work.known_points(self) -> List<Vector> {
  waypoints = @written.waypoints().map(it => it.vector())
  @fixed_points() + waypoints
}

pub fn Work.fixed_points(self) -> List<Vector> {
  @charted_points + pencil.points_of(@marks).filter(point => sheet.holds(point))
}

// Going over a mark again adds nothing, so that one Undo always makes a difference.
pub fn Work.draw(edit self, mark: Mark) {
  if not @marks.has(mark) { @set_marks(@marks + [mark]) }
}

fn Work.set_marks(edit self, take marks: List<Mark>) {
  @record(:pencil, @stage())
  @marks = marks
}

pub fn Work.add_waypoint(edit self) {
  before = @stage()
  index = @written.add_waypoint(@posed)
  @record(:waypoint(index), before)
}

pub fn Work.remove_waypoint(edit self, index: Int) {
  @record(:waypoint(index), @stage())
  @written.remove_waypoint(index)
}

fn Work.stage(self) -> Stage {
  Stage { marks: @marks, legs: @written.legs, latest_step: @latest_step }
}

fn Work.record(edit self, step: Step, take before: Stage) {
  @history.record(before)
  @latest_step = step
}

fn Work.undo(edit self) {
  var stage = @stage()
  if @history.undo(edit stage) { @cross(@latest_step, stage) }
}

fn Work.redo(edit self) {
  var stage = @stage()
  if @history.redo(edit stage) { @cross(stage.latest_step, stage) }
}

// Goes to the stage on the other side of a step. Typing and dragging aren't steps, so this takes
// from that stage only what the step changed.
fn Work.cross(edit self, step: Step, other: Stage) {
  match step {
    :pencil => @marks = other.marks
    :waypoint(index) => @written.restore_waypoint(index, other.legs)
  }

  @latest_step = other.latest_step
}

pub table Command | label: Str     | keys: Str {
  rule_line       | "Rule a line"  | "l"
  swing_arc       | "Swing an arc" | "a"
  undo            | "Undo"         | "mod+z"
  redo            | "Redo"         | "mod+shift+z"
  rub_out         | "Rub out all"  | "shift+x"
}

pub fn Work.can(self, command: Command) -> Bool {
  if @debrief is not none { return false }
  match command {
    :rule_line | :swing_arc => true
    :undo => @history.can_undo()
    :redo => @history.can_redo()
    :rub_out => not @marks.is_empty()
  }
}

pub fn Work.run(edit self, command: Command) {
  match command {
    :rule_line => @draw(:line(@rules.edge()))
    :swing_arc => @draw(:arc(@dividers.arc()))
    :undo => @undo()
    :redo => @redo()
    :rub_out => if not @marks.is_empty() { @set_marks([]) }
  }
}
