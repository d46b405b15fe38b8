// Traces the contours of a terrain by marching squares.
import ../rules/geometry { Outline, Point }
import ./terrain { Terrain, columns, rows }

// A side of a grid cell that a contour passes through, by the indexes of its two ends.
data Crossing { high: Int, low: Int }

// The outlines of all the ground that's above `level`.
pub fn outlines_above(land: Terrain, level: F64) -> List<Outline> {
  var next = Map<Crossing, Crossing>()
  is_high = List.filled_by(land.heights.size, i => land.heights[i] > level and not is_on_rim(i))
  for row in 0..rows - 1 {
    for column in 0..columns - 1 { link_cell(edit next, is_high, row * columns + column) }
  }

  var outlines = List<Outline>()
  for first in next.keys() {
    var corners = List<Point>(), crossing = first
    while next.swap_remove(crossing) is some(following) {
      corners.push(locate(land, crossing, level))
      crossing = following
    }

    if not corners.is_empty() { outlines.push(Outline { corners }) }
  }

  outlines
}

// The rim of the grid counts as low, which closes every contour.
fn is_on_rim(index: Int) -> Bool {
  not (0 < index % columns < columns - 1 and 0 < index / columns < rows - 1)
}

// Going round a cell, joins each side that climbs to the next one that descends.
fn link_cell(edit next: Map<Crossing, Crossing>, is_high: [Bool], top_left: Int) {
  corners = [top_left, top_left + 1, top_left + columns + 1, top_left + columns]
  for side in 0..4 {
    (low, high) = (corners[side], corners[(side + 1) % 4])
    if is_high[low] or not is_high[high] { continue }
    var last = side + 1
    while is_high[corners[(last + 1) % 4]] { last += 1 }

    next[Crossing { high, low }] = Crossing {
      high: corners[last % 4],
      low: corners[(last + 1) % 4],
    }
  }
}

fn locate(land: Terrain, crossing: Crossing, level: F64) -> Point {
  (high, low) = (land.heights[crossing.high], min(land.heights[crossing.low], level))
  share = (high - level) / (high - low)
  Point.nearest(terrain.position_of(crossing.high).toward(terrain.position_of(crossing.low), share))
}
