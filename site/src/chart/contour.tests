import random
import ../rules/vector { Vector }
import ./sheet

test "the contour of a cone is a circle" {
  heights = List.filled_by(columns * rows, i => -terrain.position_of(i).distance_to(sheet.middle))
  [circle] = outlines_above(Terrain { heights }, -2000.0) else panic("there isn't just one contour")
  expect circle.corners.size > 100
  expect circle.corners.all(it => (it.vector().distance_to(sheet.middle) - 2000.0).abs() < 2.0)
}

test "a coastline encloses the land and none of the sea" {
  var rng = random.new(each(1..=3))
  land = Terrain(edit rng)
  coast = outlines_above(land, 0.0)
  for index in 0..land.heights.size by 7 {
    position = terrain.position_of(index)
    height = land.height_at(position)
    if not sheet.holds(position) or height.abs() < 0.1 { continue }
    expect coast.count(it => it.encloses(Point.nearest(position))) % 2
      == if height > 0.0 { 1 } else { 0 }
  }
}

test "raising the seabed makes an island" {
  var rng = random.new(1), sea = Terrain { heights: List.filled(columns * rows, -20.0) }
  expect outlines_above(sea, 0.0).is_empty()
  sea.raise(edit rng, Vector { x: 3000.0, y: 2000.0 }, 800.0, 15.0)
  expect outlines_above(sea, 0.0).any(it => it.encloses(Point { x: 3000, y: 2000 }))
}
