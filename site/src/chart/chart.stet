// All that's printed on a chart.
import ../rules/geometry { Outline, Point }
import ../rules/hazard { Hazard }
import ../rules/navigation { CompassError }

pub const chart_count = 9999

pub type ChartNumber = Int where 1 <= it <= chart_count, "Charts are numbered from 1 to 9999."

pub table Symbol | noun: Str {
  light          | "Light"
  church         | "Church"
  tower          | "Tower"
  mast           | "Mast"
  chimney        | "Chimney"
  windmill       | "Mill"
  buoy           | "buoy"
}

pub data Place { key name: Text, symbol: Symbol, position: Point }
pub data Sounding { position: Point, metres: Int }

// The outlines of all the ground that's above one height.
pub type Layer = List<Outline>

pub data Chart {
  number: ChartNumber,
  title: Text,
  title_position: Point,
  variation: CompassError,
  rose: Point,
  hazards: List<Hazard>,
  landmarks: List<Place>,
  buoys: List<Place>,
  soundings: List<Sounding>,

  // The 20, 10 and 5 metre contours.
  shallows: List<Layer>,

  // The high water line, and then the hills.
  land: List<Layer>,
}

pub const rose_radius = 1350.0

pub fn Chart.places(self) -> List<Place> { @landmarks + @buoys }

// The outlines of the ground that dries at low water, and of any ponds in it.
pub fn Chart.shores(self) -> List<Outline> {
  @hazards.filter(it => it.danger == :shore).map(it => it.outline)
}
