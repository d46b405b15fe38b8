// All that's printed on a chart.
import ../rules/geometry { Outline, Point }
import ../rules/hazard { Hazard }
import ../rules/navigation { CompassError }
import ./sheet
import ./width { is_narrower_than }

pub const chart_count = 9999

pub type ChartNumber = Int where 1 <= it <= chart_count, "Charts are numbered from 1 to 9999."

pub table Symbol | noun: Str {
  light          | "Light"
  church         | "Church"
  tower          | "Tower"
  mast           | "Mast"
  chimney        | "Chimney"
  windmill       | "Mill"
  buoy           | "buoy"
}

pub data Place { key name: Text, symbol: Symbol, position: Point }
pub data Sounding { position: Point, metres: Int }

// The outlines of all the ground that's above one height.
pub type Layer = List<Outline>

pub data Chart {
  number: ChartNumber,
  title: Text,
  title_position: Point,
  variation: CompassError,
  rose: Point,
  hazards: List<Hazard>,
  landmarks: List<Place>,
  buoys: List<Place>,
  soundings: List<Sounding>,

  // The 20, 10 and 5 metre contours.
  shallows: List<Layer>,

  // The high water line, and then the hills.
  land: List<Layer>,
}

pub const rose_radius = 1350.0

pub fn Chart.places(self) -> List<Place> { @landmarks + @buoys }

// A drying patch that's narrower than this is easy to miss, and a name or the rose can hide it.
const narrowest_seen = 150

pub data Ring { center: Point, radius: F64 }

const smallest_ring = 130.0
const ring_clearance = 40.0

// A ring round each such patch.
pub fn Chart.rings(self) -> List<Ring> {
  shores = @hazards.filter(it => it.danger == :shore).map(it => it.outline)
  patches = shores.filter(outline => {
    is_narrower_than(outline.corners, narrowest_seen)
      and outline.corners.any(it => sheet.holds(it.vector()))
      and not is_pond(outline, shores)
  })

  patches.map(it => ring_round(it.corners))
}

// A pond is inside one other outline, and a patch in that pond is inside two.
fn is_pond(outline: Outline, shores: [Outline]) -> Bool {
  shores.count(other => other != outline and is_inside(outline, other)) % 2 == 1
}

// Contours never cross, but they may touch, so no one corner can settle this.
fn is_inside(inner: Outline, outer: Outline) -> Bool {
  2 * inner.corners.count(it => outer.encloses(it)) > inner.corners.size
}

fn ring_round(corners: [Point]) -> Ring {
  center = middle_of(corners)
  var radius = smallest_ring
  for corner in corners {
    radius = max(radius, center.distance_to(corner).ceil() + ring_clearance)
  }

  Ring { center, radius }
}

fn middle_of(corners: [Point]) -> Point {
  Point { x: midway(corners.map(it => it.x)), y: midway(corners.map(it => it.y)) }
}

fn midway(figures: [Int]) -> Int {
  sorted = figures.sorted()
  (sorted[0] + sorted[sorted.size - 1]) / 2
}
