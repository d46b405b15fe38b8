// What goes into a problem at each level. Each level is the one before it, with a few changes.
import ./navigation { Minutes, StreamRate }
import ./syllabus { Level }

pub data Recipe {
  has_deviation: Bool,
  has_leeway: Bool,
  weakest_stream: StreamRate,

  // The shortest and the longest course to steer.
  steer_miles: (F64, F64),

  // The times that an estimate's run may last.
  estimate_minutes: List<Minutes>,
}

const crew = Recipe {
  has_deviation: false,
  has_leeway: false,
  weakest_stream: 10,
  steer_miles: (2.8, 6.5),
  estimate_minutes: [30, 36, 40, 45, 75, 90],
}

const mate = Recipe { ..crew, has_deviation: true, weakest_stream: 13 }
const skipper = Recipe { ..mate, has_leeway: true, weakest_stream: 16 }

// These runs fit in one tidal hour. tabling.stet then puts tables in place of the figures.
const navigator = Recipe {
  ..skipper,
  steer_miles: (2.2, 5.0),
  estimate_minutes: [36, 40, 42, 45, 48],
}

pub table Recipe.new(level: Level) -> Recipe {
  :crew      => crew
  :mate      => mate
  :skipper   => skipper
  :navigator => navigator
}
