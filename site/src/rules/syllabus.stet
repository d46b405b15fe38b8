// The exercises and the levels that a learner can choose from.
import json { Json }
import ../chart/chart { ChartNumber }

pub table Exercise | label: Str | title: Str {
  heading          | "Heading"  | "Heading in slack water"
  fix              | "Fix"      | "Three-point fix"
  estimate         | "Estimate" | "Estimated position"
  steer            | "Steer"    | "Course to steer"
  passage          | "Passage"  | "Passage plan"
}

pub table Level | label: Str  | adds: Str {
  crew          | "Crew"      | "variation only"
  mate          | "Mate"      | "adds deviation"
  skipper       | "Skipper"   | "adds leeway"
  navigator     | "Navigator" | "adds tables"
}

// These three choices settle every figure in a problem.
pub data Assignment { chart: ChartNumber, exercise: Exercise, level: Level }
pub Assignment is Json

// After a chart's last exercise comes the first one on the next chart.
pub fn Assignment.next(self) -> Assignment {
  if Exercise.all.get(Int(@exercise) + 1) is some(exercise) {
    return Assignment { ..self, exercise }
  }

  Assignment { ..self, chart: @chart % chart.chart_count + 1, exercise: :heading }
}
