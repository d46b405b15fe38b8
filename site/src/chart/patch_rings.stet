// The rings that are printed round drying patches which are too thin to see.
import ../rules/geometry { Outline, Point }
import ./sheet
import ./width { is_narrower_than }

// A drying patch that's narrower than this is easy to miss, and a name or the rose can hide it.
const narrowest_seen = 150

pub data PatchRing { center: Point, radius: F64 }

const smallest_ring = 130.0
const ring_clearance = 40.0

// `shores` has to be all of a chart's, since it takes the others to tell a patch from a pond.
pub fn among(shores: [Outline]) -> List<PatchRing> {
  patches = shores.filter(outline => {
    is_narrower_than(outline.corners, narrowest_seen)
      and outline.corners.any(it => sheet.holds(it.vector()))
      and not is_pond(outline, shores)
  })

  patches.map(it => ring_round(it.corners))
}

// A pond is inside one other outline, and a patch in that pond is inside two.
fn is_pond(outline: Outline, shores: [Outline]) -> Bool {
  shores.count(other => other != outline and is_inside(outline, other)) % 2 == 1
}

// Contours never cross, but they may touch, so no one corner can settle this.
fn is_inside(inner: Outline, outer: Outline) -> Bool {
  2 * inner.corners.count(it => outer.encloses(it)) > inner.corners.size
}

fn ring_round(corners: [Point]) -> PatchRing {
  center = middle_of(corners)
  var radius = smallest_ring
  for corner in corners {
    radius = max(radius, center.distance_to(corner).ceil() + ring_clearance)
  }

  PatchRing { center, radius }
}

fn middle_of(corners: [Point]) -> Point {
  Point { x: midway(corners.map(it => it.x)), y: midway(corners.map(it => it.y)) }
}

fn midway(figures: [Int]) -> Int {
  sorted = figures.sorted()
  (sorted[0] + sorted[sorted.size - 1]) / 2
}
