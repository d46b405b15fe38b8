// All that's printed on a chart.
import ../rules/geometry { Outline, Point }
import ../rules/hazard { Hazard }
import ../rules/navigation { CompassError }
import ./sheet

pub const chart_count = 9999

pub type ChartNumber = Int where 1 <= it <= chart_count, "Charts are numbered from 1 to 9999."

pub table Symbol | noun: Str {
  light          | "Light"
  church         | "Church"
  tower          | "Tower"
  mast           | "Mast"
  chimney        | "Chimney"
  windmill       | "Mill"
  buoy           | "buoy"
}

pub data Place { key name: Text, symbol: Symbol, position: Point }
pub data Sounding { position: Point, metres: Int }

// The outlines of all the ground that's above one height.
pub type Layer = List<Outline>

pub data Chart {
  number: ChartNumber,
  title: Text,
  title_position: Point,
  variation: CompassError,
  rose: Point,
  hazards: List<Hazard>,
  landmarks: List<Place>,
  buoys: List<Place>,
  soundings: List<Sounding>,

  // The 20, 10 and 5 metre contours.
  shallows: List<Layer>,

  // The high water line, and then the hills.
  land: List<Layer>,
}

pub const rose_radius = 1350.0

pub fn Chart.places(self) -> List<Place> { @landmarks + @buoys }

// A hazard that's less than this across is easy to miss, and a name can hide it.
const smallest_seen = 150.0

// The middle of each such hazard. A pond has an outline too, but that's inside the shore's.
pub fn Chart.specks(self) -> List<Point> {
  outlines = @hazards.map(it => it.outline)
  specks = outlines.filter(outline => {
    corners = outline.corners
    corners.all(a => corners.all(b => a.distance_to(b) < smallest_seen))
      and corners.any(it => sheet.holds(it.vector()))
      and not outlines.any(other => other != outline and other.encloses(corners[0]))
  })

  specks.map(it => middle_of(it.corners))
}

fn middle_of(corners: [Point]) -> Point {
  Point { x: midway(corners.map(it => it.x)), y: midway(corners.map(it => it.y)) }
}

fn midway(figures: [Int]) -> Int {
  sorted = figures.sorted()
  (sorted[0] + sorted[sorted.size - 1]) / 2
}
