test "a position is read up to the chart's corners, and no further" {
  expect point_at(15.0, 20.8) == Point { x: 12_000, y: 9_000 }
  expect point_at(14.99, 30.0) is none and point_at(20.0, 40.01) is none
  expect point_at(F64.nan(), 30.0) is none
}

expect (longitude_minute / mile).is_near(51.325.to_radians().cos(), 0.001)
