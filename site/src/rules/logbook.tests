fn entry(second: Int, chart: Int, slips: List<Slip>) -> Entry {
  assignment = Assignment { chart, exercise: :steer, level: :crew }
  Entry {
    sailed_at: Moment.epoch() + 1s * second,
    assignment,
    has_passed: slips.is_empty(),
    headline: "",
    slips,
  }
}

test "a first try is the earliest, whatever order the entries come in" {
  entries = [
    entry(2, 1, []),
    entry(1, 1, [:reciprocal]),
    entry(3, 2, []),
    entry(4, 2, []),
    entry(5, 3, [:reciprocal]),
  ]
  expect tally(entries) == Tally { tried: 3, passed: 2, passed_first_time: 1 }
  expect tally([]) == Tally { tried: 0, passed: 0, passed_first_time: 0 }
}

test "a habit takes more than one problem" {
  entries = [
    entry(1, 1, [:leeway_backward, :reciprocal]),
    entry(2, 1, [:leeway_backward]),
    entry(3, 2, [:tide_reversed, :reciprocal]),
    entry(4, 3, [:tide_reversed, :reciprocal]),
  ]
  expect habits(entries).map(it => (it.made, it.problems))
    == [(:reciprocal, 3), (:tide_reversed, 2)]
}
