import ./navigation { Conditions, Order }

test "the boat follows each leg in turn, and stops at the end of the last" {
  start = Point { x: 0, y: 0 }
  orders = [Order { heading: 90, minutes: 10 }, Order { heading: 180, minutes: 30 }]
  track = Conditions { speed: 60 }.sail(start, orders)
  (minute, x, y, heading) =
    each((0.0, 0, 0, 90), (5.0, 500, 0, 90), (25.0, 1000, 1500, 180), (99.0, 1000, 3000, 180))
  scene = scene_at(start, track, minute)
  expect scene.boat == Point { x, y } and scene.heading == heading
  expect scene.wake.has(Point { x: 1000, y: 0 }) == (minute > 10.0)
}
