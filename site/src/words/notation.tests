test "every bearing is written in three figures" {
  bearing: Bearing = each(0..360)
  figures = bearing_text(bearing).strip_suffix("°") else ""
  expect figures.size == 3 and figures.to_int() == bearing
}

expect correction_text(-7) == "7°W" and correction_text(4) == "4°E"

test "latitude grows to the north, and longitude to the west" {
  expect position_text(Point { x: 0, y: 0 }) == "51°24.00′N 19°40.00′W"
  expect position_text(Point { x: 2500, y: 1500 }) == "51°22.50′N 19°36.00′W"
}
