// The address names the problem, so that a reload or a shared link brings up the same one.
import router
import ./chart/chart { ChartNumber }
import ./rules/syllabus { Assignment, Exercise, Level }

// Whatever the address leaves out, or gets wrong, is taken from `usual`.
pub fn assignment(usual: Assignment) -> Assignment {
  Assignment {
    chart: chart_number() else usual.chart,
    exercise: Exercise.from_name(router.query("exercise") else "") else usual.exercise,
    level: Level.from_name(router.query("level") else "") else usual.level,
  }
}

fn chart_number() -> ChartNumber? { ChartNumber.of(try router.query("chart")?.to_int()) }

pub fn show(shown: Assignment) {
  router.replace("?chart={shown.chart}&exercise={shown.exercise.name}&level={shown.level.name}")
}
