test "north is up the chart, and east is to the right" {
  expect polar(0.0, 5.0).distance_to(Vector { y: -5.0 }) < 1e-9
  expect polar(90.0, 5.0).distance_to(Vector { x: 5.0 }) < 1e-9
}

test "a run's bearing is the one that it was laid off on" {
  degrees = each(0..360)
  expect polar(F64(degrees) - 0.4, mile).bearing() == degrees
}

test "distance from a line is measured to its nearer end when that's closest" {
  line = Line { from: Vector {}, to: Vector { x: 10.0 } }
  expect line.distance_to(Vector { x: 5.0, y: 2.0 }) == 2.0
  expect line.distance_to(Vector { x: 13.0, y: 4.0 }) == 5.0
}
