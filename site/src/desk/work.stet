// All that a learner has done toward one problem.
import extra/undo { History }
import ../chart/sheet
import ../rules/marking { Debrief }
import ../rules/problem { Problem }
import ../rules/setter { Paper }
import ../rules/syllabus { Assignment }
import ../rules/vector { Vector, mile }
import ./draft { Draft }
import ./instruments { Dividers, ParallelRules }
import ./pencil { Mark }

pub data Work {
  assignment: Assignment,
  posed: Problem,
  charted_points: List<Vector>,
  rules: ParallelRules,
  dividers: Dividers,
  marks: List<Mark> = [],
  history: History<List<Mark>> = History<List<Mark>>.new(),
  written: Draft,

  // This is there from when the answer is sailed until the learner goes back to the plot.
  debrief: Debrief? = none,
  shows_working: Bool = false,
}

// The rules start on the rose, and the dividers on the latitude scale that's further from it.
pub fn Work.new(paper: Paper, assignment: Assignment) -> Work {
  posed = paper.problem(assignment.exercise, assignment.level)
  rose = paper.printed.rose.vector()
  var charted_points = paper.printed.places().map(it => it.position.vector()) + [rose]

  // In a fix, an instrument that settled on the start would give the answer away.
  if posed.question is not :fix(_) { charted_points.push(posed.start.vector()) }

  dividers = if rose.x > sheet.middle.x {
    Dividers { needle: Vector { y: 4.0 * mile }, spread: Vector { y: mile } }
  } else {
    Dividers { needle: Vector { x: sheet.width, y: 5.0 * mile }, spread: Vector { y: -mile } }
  }

  Work {
    assignment,
    posed,
    charted_points,
    rules: ParallelRules { ring: rose, degrees: 40.0 },
    dividers,
    written: Draft(posed),
  }
}

// The points that an instrument settles on when it's brought near.
pub fn Work.known_points(self) -> List<Vector> {
  waypoints = @written.waypoints().map(it => it.vector())
  @fixed_points() + waypoints
}

pub fn Work.fixed_points(self) -> List<Vector> {
  @charted_points + pencil.points_of(@marks).filter(point => sheet.holds(point))
}

// Going over a mark again adds nothing, so that one Undo always makes a difference.
pub fn Work.draw(edit self, mark: Mark) {
  if not @marks.has(mark) { @history.change(edit @marks, it => it.push(mark)) }
}

pub table Command | label: Str     | keys: Str {
  rule_line       | "Rule a line"  | "l"
  swing_arc       | "Swing an arc" | "a"
  undo            | "Undo"         | "mod+z"
  redo            | "Redo"         | "mod+shift+z"
  rub_out         | "Rub out all"  | "shift+x"
}

pub fn Work.can(self, command: Command) -> Bool {
  if @debrief is not none { return false }
  match command {
    :rule_line | :swing_arc => true
    :undo => @history.can_undo()
    :redo => @history.can_redo()
    :rub_out => not @marks.is_empty()
  }
}

pub fn Work.run(edit self, command: Command) {
  match command {
    :rule_line => @draw(:line(@rules.edge()))
    :swing_arc => @draw(:arc(@dividers.arc()))
    :undo => @history.undo(edit @marks)
    :redo => @history.redo(edit @marks)
    :rub_out => @history.change(edit @marks, it => it.clear())
  }
}
