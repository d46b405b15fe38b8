// Invents the chart that has a given number. The same number always gives the same chart.
import random { Rng }
import ../rules/chance
import ../rules/geometry { Outline, Point, Segment }
import ../rules/hazard { Danger, Hazard }
import ../rules/vector { Vector, mile, polar }
import ./chart { Chart, ChartNumber, Place, Sounding, Symbol }
import ./contour
import ./names { Names }
import ./sheet
import ./terrain { Terrain }

const high_water = 1.6
const rock_count = 5
const buoy_count = 4

// A circle of the chart that something has been given, so that nothing else is printed there.
data Clearing { center: Vector, radius: F64 }

type Survey {
  rng: Rng,
  land: Terrain,
  names: Names,

  // The places where something might go, in the random order in which they're tried.
  spots: List<Vector>,
  clearings: List<Clearing> = [],
}

// Each `edition` is a different coast, for when the earlier ones were no good.
pub fn invent(number: ChartNumber, edition: Int = 0) -> Chart {
  var survey = Survey(number + edition * chart.chart_count)
  title_position = survey.place_title()
  rose = survey.place_rose()
  for _ in 0..=survey.rng.below(2) { survey.raise_island() }

  // Rocks raise the seabed around them, so they come before any contour is traced.
  offshore = survey.offshore_hazards()
  hazards = survey.shore_hazards() + offshore + uncharted_waters()
  landmarks = survey.landmarks()
  buoys = survey.buoys(hazards)
  Chart {
    number,
    title: survey.names.title(),
    title_position,
    variation: (6 + survey.rng.below(7)) * if survey.rng.chance(0.5) { 1 } else { -1 },
    rose,
    hazards,
    landmarks,
    buoys,
    soundings: survey.soundings(),
    shallows: [-20.0, -10.0, -5.0].map(level => contour.outlines_above(survey.land, level)),
    land: [high_water, 9.0, 17.0, 25.0, 33.0].map(
      level => contour.outlines_above(survey.land, level)
    ),
  }
}

fn Survey.new(seed: Int) -> Survey {
  var rng = chance.generator(seed, :coast)
  land = Terrain(edit rng)
  supply = Names(edit rng)
  var spots = List.filled_by(land.heights.size, terrain.position_of)
  spots.retain(spot => sheet.holds(spot, inset: 200.0))
  rng.shuffle(edit spots)
  Survey { rng, land, names: supply, spots }
}

fn Survey.is_free(self, spot: Vector, radius: F64) -> Bool {
  @clearings.all(other => other.center.distance_to(spot) >= other.radius + radius)
}

// Reserves a free spot whose height is within these limits, if there's one left.
fn Survey.reserve(edit self, radius: F64, lowest: F64, highest: F64) -> Vector? {
  center = try @spots.first_where(spot => {
    lowest <= @land.height_at(spot) <= highest
      and sheet.holds(spot, inset: 800.0)
      and @is_free(spot, radius)
  })

  @clearings.push(Clearing { center, radius })
  center
}

// The title goes where its edges are furthest inland, in a row of three clearings.
fn Survey.place_title(edit self) -> Point {
  edges = [73.0, 107.0, 253.0, 287.0].map(degrees => polar(degrees, 1350.0))
    + [Vector { y: -400.0 }, Vector { y: 400.0 }]
  roomy = @spots.filter(spot => edges.all(edge => sheet.holds(spot + edge, inset: 200.0)))
  center = roomy.max_by(spot => edges.map(it => @land.height_at(spot + it)).min() else 0.0)
    else panic("the chart is too small for its title")
  for x in [-900.0, 0.0, 900.0] {
    @clearings.push(Clearing { center: center + Vector { x }, radius: 700.0 })
  }

  Point.nearest(center)
}

// The compass rose goes in the deepest water.
fn Survey.place_rose(edit self) -> Point {
  roomy = @spots.filter(spot => sheet.holds(spot, inset: chart.rose_radius + 350.0))
  center =
    roomy.min_by(spot => @land.height_at(spot)) else panic("the chart is too small for a rose")
  @clearings.push(Clearing { center, radius: chart.rose_radius + 100.0 })
  Point.nearest(center)
}

fn Survey.raise_island(edit self) {
  center = @reserve(700.0, -26.0, -14.0) else return
  radius = 600.0 + @rng.float() * 400.0
  @land.raise(edit @rng, center, radius, 16.0)
}

fn Survey.offshore_hazards(edit self) -> List<Hazard> {
  var found = List<Hazard>()
  for _ in 0..rock_count {
    center = @reserve(750.0, -45.0, -9.0) else break
    radius = 230.0 + @rng.float() * 130.0
    @land.raise(edit @rng, center, 2.0 * radius, -0.5)
    outline = danger_line(edit @rng, center, radius, 0.16)
    found.push(Hazard { danger: :rocks, name: "{@names.at_sea()} Rocks", outline })
  }

  if @reserve(650.0, -50.0, -10.0) is some(center) {
    outline = danger_line(edit @rng, center, 190.0, 0.0)
    found.push(Hazard { danger: :wreck, name: "{@names.at_sea()} Wreck", outline })
  }

  found
}

fn danger_line(edit rng: Rng, center: Vector, radius: F64, wobble: F64) -> Outline {
  (first_phase, second_phase) = (rng.float() * 6.0, rng.float() * 6.0)
  corners = List.filled_by(24, step => {
    angle = (F64(step) * 15.0).to_radians()
    swell = (2.0 * angle + first_phase).sin() + 0.5 * (3.0 * angle + second_phase).sin()
    Point.nearest(center + polar(angle.to_degrees(), radius * (1.0 + wobble * swell)))
  })

  Outline { corners }
}

// Ground that dries at low water is as much a hazard as the land behind it.
fn Survey.shore_hazards(self) -> List<Hazard> {
  contour.outlines_above(@land, 0.0)
    .map(outline => Hazard { danger: :shore, name: "the shore", outline })
}

// A strip along each edge, since nobody knows what lies beyond the chart.
fn uncharted_waters() -> List<Hazard> {
  (east, south) = (sheet.width, sheet.height)
  strips = [
    (-mile, 0.0, 0.0, south), (east, 0.0, east + mile, south),
    (0.0, -mile, east, 0.0), (0.0, south, east, south + mile),
  ]
  strips.map(((left, top, right, bottom)) => {
    corners = [(left, top), (right, top), (right, bottom), (left, bottom)]
    outline = Outline { corners: corners.map(((x, y)) => Point.nearest(Vector { x, y })) }
    Hazard { danger: :uncharted, name: "uncharted water", outline }
  })
}

fn Survey.landmarks(edit self) -> List<Place> {
  var found = List<Place>()
  for symbol in Symbol.all.filter(it => it != :buoy) {
    spot = @reserve(800.0, high_water + 0.5, high_water + 4.0) else break
    found.push(Place {
      name: "{@names.on_land()} {symbol.noun}",
      symbol,
      position: Point.nearest(spot),
    })
  }

  found
}

// Every task ends at a buoy, so each has safe water all round it.
fn Survey.buoys(edit self, hazards: [Hazard]) -> List<Place> {
  var found = List<Place>()
  while found.size < buoy_count {
    position = Point.nearest(@reserve(600.0, -90.0, -8.0) else break)
    if hazard.has_sea_room(Segment { from: position, to: position }, hazards, 0.6 * mile) {
      found.push(Place { name: "{@names.at_sea()} buoy", symbol: :buoy, position })
    }
  }

  found
}

fn Survey.soundings(self) -> List<Sounding> {
  var found = List<Sounding>()
  for spot in @spots[..1500] {
    metres = (-@land.height_at(spot)).round().to_int_clamped()

    // A sounding is small enough to stand a little way into a clearing.
    if metres < 3 or not @is_free(spot, -30.0) { continue }
    if found.all(other => other.position.vector().distance_to(spot) > 650.0) {
      found.push(Sounding { position: Point.nearest(spot), metres })
    }
  }

  found
}
