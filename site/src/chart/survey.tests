test "a number always gives the same chart, and the next number gives another" {
  expect invent(7) == invent(7)
  expect invent(7).hazards != invent(8).hazards
}

test "a chart has landmarks ashore, and buoys and rocks afloat" {
  made = invent(each(1..=20))
  is_ashore = made.places().map(place => made.land[0].any(coast => coast.encloses(place.position)))
  expect is_ashore == made.places().map(place => place.symbol != :buoy)
  expect made.landmarks.size >= 3 and made.buoys.size >= 2
  expect made.hazards.any(it => it.danger == :rocks)
  expect Set.of(made.places().map(it => it.name)).size == made.places().size
}

test "all the land that's drawn lies within a hazard" {
  made = invent(each(1..=5))
  for corner in made.land[0].flat_map(coast => coast.corners) {
    if sheet.holds(corner.vector()) { expect made.hazards.any(it => it.outline.encloses(corner)) }
  }
}

test "there's no way off the chart but through uncharted water" {
  from = Point.nearest(sheet.middle)
  path = Segment { from, to: from.moved(polar(F64(each(0..360)), 20.0 * mile)) }
  expect not hazard.has_sea_room(path, uncharted_waters(), 0.0)
}

type Easting = Int where 0 < it < 12_000
type Southing = Int where 0 < it < 9000

test "from anywhere on the chart, a path is in uncharted water just if it reaches an edge" (
  x: Easting,
  y: Southing,
  anywhere: Point,
) {
  to = Point { x: each(anywhere.x, 0, 1, 11_999, 12_000), y: each(anywhere.y, 0, 1, 8999, 9000) }
  expect hazard.has_sea_room(Segment { from: Point { x, y }, to }, uncharted_waters(), 0.0)
    == (0 < to.x < 12_000 and 0 < to.y < 9000)
}
