// How wide a shape is, whichever way it lies.
import ../rules/geometry { Point, Segment, side }

// Whether the points fit between two parallel lines that are less than `width` apart. Of the
// nearest such lines, one runs along an edge of the points' convex hull.
pub fn is_narrower_than(points: [Point], width: Int) -> Bool {
  require width > 0

  from_west = points.sorted_by(it => (it.x, it.y))
  hull = half_hull(from_west) + half_hull(from_west.reversed())
  if hull.size < 3 { return true }
  for index, from in hull {
    to = hull[(index + 1) % hull.size]

    // `side` is a point's distance from the edge, times the edge's length.
    limit = width.pow(2) * ((to.x - from.x).pow(2) + (to.y - from.y).pow(2))
    if hull.all(it => side(Segment { from, to }, it).pow(2) < limit) { return true }
  }

  false
}

// The corners of a string that's pulled tight along one side of the points, without the last.
fn half_hull(in_order: [Point]) -> List<Point> {
  var kept = List<Point>()
  for point in in_order {
    while kept.size >= 2
        and side(Segment { from: kept[kept.size - 2], to: kept[kept.size - 1] }, point) <= 0 {
      _ = kept.pop()
    }

    kept.push(point)
  }

  _ = kept.pop()
  kept
}
