import ../rules/samples { crossing, fixing, reckoning }

fn lines(posed: Problem) -> List<Text> { facts(posed).map(it => "{it.label}: {it.value}") }

test "a course to steer comes with every figure that it depends on" {
  expect lines(crossing) == [
    "Boat speed: 5.2 kn",
    "Tidal stream: sets 090°T at 2.0 kn",
    "Wind: from W, 5° leeway",
    "Variation: 10°W",
    "Steering compass deviation: 4°E",
  ]
}

expect lines(reckoning)[..2] == ["Steered: 001°C for 30 min", "Distance by log: 2.60 M"]
expect lines(fixing)[..4] == ["A: 010°M", "B: 100°M", "C: 235°M", "Variation: 10°W"]
