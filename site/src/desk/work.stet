// All that a learner has done toward one problem.
import ../rules/problem { Problem }
import ../rules/setter { Paper }
import ../rules/syllabus { Assignment }

pub data Work { assignment: Assignment, posed: Problem }

pub fn Work.new(paper: Paper, assignment: Assignment) -> Work {
  posed = paper.problem(assignment.exercise, assignment.level)
  Work { assignment, posed }
}
