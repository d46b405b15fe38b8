import json

fn entry(second: Int, chart: Int, slips: List<Slip>) -> Entry {
  assignment = Assignment { chart, exercise: :steer, level: :crew }
  Entry {
    sailed_at: Moment.epoch() + 1s * second,
    assignment,
    has_passed: slips.is_empty(),
    headline: "",
    slips,
  }
}

test "a first try is the earliest, whatever order the entries come in" {
  entries = [
    entry(2, 1, []),
    entry(1, 1, [:reciprocal]),
    entry(3, 2, []),
    entry(4, 2, []),
    entry(5, 3, [:reciprocal]),
  ]
  expect tally(entries) == Tally { tried: 3, passed: 2, passed_first_time: 1 }
  expect tally([]) == Tally { tried: 0, passed: 0, passed_first_time: 0 }
}

test "a habit takes more than one problem" {
  entries = [
    entry(1, 1, [:leeway_backward, :reciprocal]),
    entry(2, 1, [:leeway_backward]),
    entry(3, 2, [:tide_reversed, :reciprocal]),
    entry(4, 3, [:tide_reversed, :reciprocal]),
  ]
  expect habits(entries).map(it => (it.made, it.problems))
    == [(:reciprocal, 3), (:tide_reversed, 2)]
}

type FewCharts = Int where 1 <= it <= 2

data Try { chart: FewCharts, is_fix: Bool, is_mate: Bool, has_passed: Bool }

fn assignment_of(made: Try) -> Assignment {
  Assignment {
    chart: made.chart,
    exercise: if made.is_fix { :fix } else { :steer },
    level: if made.is_mate { :mate } else { :crew },
  }
}

test "the tally and the ticks agree with a score that's kept try by try" (tries: List<Try>) {
  var entries = List<Entry>()
  var tried = List<Assignment>()
  var passed = List<Assignment>()
  var passed_first_time = 0
  for second, made in tries {
    assignment = assignment_of(made)
    if made.has_passed and not tried.has(assignment) { passed_first_time += 1 }
    if made.has_passed and not passed.has(assignment) { passed.push(assignment) }
    if not tried.has(assignment) { tried.push(assignment) }

    // The browser gives the entries back in no useful order.
    entries.insert(second / 2, Entry {
      ..entry(second, 1, []),
      assignment,
      has_passed: made.has_passed,
    })
  }

  expect tally(entries) == Tally { tried: tried.size, passed: passed.size, passed_first_time }
  expect tried.all(it => has_passed(entries, it) == passed.has(it))
}

test "Navigator and its slips keep the names that its entries have for them" {
  saved = """
    \{"sailed_at":"1970-01-01T00:00:05Z",
    "assignment":\{"chart":42,"exercise":"steer","level":"navigator"},
    "has_passed":false,"headline":"Not close enough",
    "slips":["hour_too_early","hour_too_late","hour_mirrored","spring_rate","neap_rate"]}
    """
  read = json.decode<Entry>(saved)
  expect read.assignment.level == :navigator and read.slips == Slip.all[15..20]
}

test "an entry that was saved by an earlier version still reads the same" {
  saved = """
    \{"sailed_at":"1970-01-01T00:00:05Z",
    "assignment":\{"chart":42,"exercise":"steer","level":"crew"},
    "has_passed":false,"headline":"Not close enough",
    "slips":["variation_backward","variation_forgotten","deviation_backward","deviation_forgotten",
    "both_backward","deviation_on_sights","tide_reversed","tide_forgotten","whole_hour_of_tide",
    "tide_joined_to_goal","timed_by_boat_speed","leeway_backward","leeway_forgotten","reciprocal",
    "longitude_scale"]}
    """
  expect json.decode<Entry>(saved)
    == Entry { ..entry(5, 42, Slip.all[..15]), headline: "Not close enough" }
}
