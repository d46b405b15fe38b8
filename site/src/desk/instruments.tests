const spot = Vector { x: 4000.0, y: 4000.0 }

test "a hand settles on the nearest known point that's within reach" {
  known = [Vector { x: 90.0 }, Vector { x: 40.0 }]
  expect Target.near(Vector {}, known, 100.0) == Target { position: known[1], is_settled: true }
  expect Target.near(Vector {}, known, 39.0) == Target { position: Vector {} }
}

test "the rules stop at whole degrees, but go exactly through a known point" {
  var rules = ParallelRules { ring: spot, degrees: 90.0 }
  position = spot + polar(359.7, 3000.0)
  rules.aim(Target { position }, false)
  expect rules.degrees == 0.0
  rules.aim(Target { position, is_settled: true }, false)
  expect rules.bearing() == 0 and rules.edge().distance_to(position) < 0.001
  rules.aim(Target { position }, true)
  expect rules.bearing() == 180
}

test "aiming the rules at their own ring leaves them as they were" {
  var rules = ParallelRules { ring: spot, degrees: 72.0 }
  rules.aim(Target { position: spot, is_settled: true }, false)
  expect rules.bearing() == 72
}

test "a wandering pencil keeps to the edge" {
  stroke = ParallelRules { ring: spot, degrees: 90.0 }.stroke_to(Vector { x: 1000.0, y: 4700.0 })
  expect stroke.from == spot and stroke.to.distance_to(Vector { x: 1000.0, y: 4000.0 }) < 0.001
}

test "the dividers open in steps, measure a known point exactly, and never quite close" {
  var dividers = Dividers { needle: spot, spread: Vector { x: mile } }
  position = spot + polar(30.0, 1234.0)
  dividers.open_to(Target { position })
  expect dividers.span().is_near(1250.0, 0.001)
  dividers.open_to(Target { position, is_settled: true })
  expect dividers.lead().distance_to(position) < 0.001
  dividers.open_to(Target { position: spot, is_settled: true })
  expect dividers.span().is_near(span_step, 0.001)
}

// The chart is 12 miles by 9.
test "a key that's held down opens the dividers no wider than the chart" {
  var dividers = Dividers { needle: spot, spread: Vector { x: mile } }
  for _ in 0..2010 { dividers.widen(10) }
  expect dividers.span().is_near(15.0 * mile, 0.001)
}
