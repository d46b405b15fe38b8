fn points(pairs: [(Int, Int)]) -> List<Point> { pairs.map(((x, y)) => Point { x, y }) }

// Its long sides run 3 east for every 4 south.
test "a slanting strip is as wide as it is across, and no narrower" {
  strip = points([(0, 0), (3000, 4000), (2880, 4090), (-120, 90)])
  expect not is_narrower_than(strip, 150) and is_narrower_than(strip, 151)
}

test "a thin crook is as wide as the water that it bends round" {
  expect not is_narrower_than(points([(0, 0), (400, 0), (400, 400), (390, 10)]), 150)
}

test "a point or a line has no width" {
  expect is_narrower_than(points([(5, 5), (5, 5), (5, 5)]), 1)
  expect is_narrower_than(points([(0, 0), (900, 300), (300, 100), (0, 0)]), 1)
}

type Small = Int where 0 <= it <= 12
type Width = Int where 1 <= it <= 12

// This tries the line through every two points, with no hull.
test "points are narrow just if they all lie close on one side of a line through two of them" (
  pairs: List<(Small, Small)>,
  width: Width,
) {
  shape = pairs.map(((x, y)) => Point { x, y })
  fits = shape.all(it => it == shape[0]) or shape.any(a => shape.any(b => {
    a != b
      and shape.all(it => 0.0 <= a.run_to(b).cross(a.run_to(it)) / a.distance_to(b) < F64(width))
  }))

  expect is_narrower_than(shape, width) == fits
}
