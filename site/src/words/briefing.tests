import ../chart/chart { Chart }
import ../rules/geometry { Point, Segment }
import ../rules/marking
import ../rules/navigation { Order }
import ../rules/problem { Answer }
import ../rules/samples {
  almanac, crossing, fixing, reckoning, tabled_crossing, tabled_passage, tabled_reckoning,
}
import ../rules/setter { Paper }
import ../rules/syllabus { Exercise, Level }
import ../rules/tides { Almanac, Departure }
import ../rules/vector { Vector }

fn lines(posed: Problem) -> List<Text> { facts(posed).map(it => "{it.label}: {it.value}") }

test "a course to steer comes with every figure that it depends on" {
  expect lines(crossing) == [
    "Boat speed: 5.2 kn",
    "Tidal stream: sets 090°T at 2.0 kn",
    "Wind: from W, 5° leeway",
    "Variation: 10°W",
    "Steering compass deviation: 4°E",
  ]
}

expect lines(reckoning)[..2] == ["Steered: 001°C for 30 min", "Distance by log: 2.60 M"]
expect lines(fixing)[..4] == ["A: 010°M", "B: 100°M", "C: 235°M", "Variation: 10°W"]

test "tables take the place of the stream and the deviation" {
  expect lines(tabled_crossing) == [
    "Boat speed: 5.0 kn",
    "Leaving Start: 1245 summer time",
    "High water: 1015 UT",
    "Range today: 3.6 m",
    "Wind: from E, 7° leeway",
    "Variation: 12°W",
  ]
  expect story(tabled_crossing).ends_with(
    "how long? Your clock is on summer time, an hour ahead of UT. The stream of the hour in which you leave holds for the whole problem."
  )
}

test "the briefing says when the clock is on UT" {
  var posed = tabled_crossing
  posed.conditions.tide = :by_table(Almanac { ..almanac, leaves: Departure { clock: 9 * 60 + 5 } })
  expect lines(posed)[1] == "Leaving Start: 0905 UT" and story(posed).contains("clock is on UT.")
}

test "the method explains each lookup, where there's one to make" {
  for (posed, column) in [
    (tabled_crossing, "that magnetic"),
    (tabled_passage, "that magnetic"),
    (tabled_reckoning, "the compass"),
  ] {
    steps = method(posed)
    expect steps[0].contains("summer time") and steps[1].contains("neap rate")
    expect steps.count(it => it.contains("deviation card by {column} heading")) == 1
  }

  expect not method(each(crossing, reckoning)).any(it => it.contains("card") or it.contains("UT"))
}

// The rest of this file is a candidate who has only the briefing and the chart, and their own sums.
// Positions are in miles east and north.
fn miles_of(point: Point) -> (F64, F64) { (F64(point.x) / 1000.0, -F64(point.y) / 1000.0) }

fn given(posed: Problem, label: Str) -> Text {
  facts(posed).first_where(it => it.label == label)?.value else ""
}

// A figure that the briefing leaves out is zero.
fn figure(text: Str, index: Int = 0) -> F64 {
  words = text.replace("°", " ").split(' ').list()
  words.filter_map(it => it.to_float()).get(index) else 0.0
}

fn easterly(text: Str) -> F64 {
  figure(text) * if text.ends_with("W") { -1.0 } else { 1.0 }
}

fn compass_error(posed: Problem) -> F64 {
  easterly(given(posed, "Variation")) + easterly(given(posed, "Steering compass deviation"))
}

// The boat slides to starboard if the wind is on her port side.
fn slide(posed: Problem, heading: F64) -> F64 {
  wind = given(posed, "Wind")
  points = [
    ("N", 0.0), ("E", 90.0), ("S", 180.0), ("W", 270.0),
    ("NE", 45.0), ("SE", 135.0), ("SW", 225.0), ("NW", 315.0),
  ]
  (_, from) = points.first_where(it => wind.starts_with("from {it.0},")) else return 0.0
  figure(wind) * if (from - heading).to_radians().sin() < 0.0 { 1.0 } else { -1.0 }
}

fn laid_off(from: (F64, F64), degrees: F64, miles: F64) -> (F64, F64) {
  (from.0 + miles * degrees.to_radians().sin(), from.1 + miles * degrees.to_radians().cos())
}

fn pin_at(miles: (F64, F64)) -> Answer {
  :position(Point.nearest(Vector { x: 1000.0 * miles.0, y: -1000.0 * miles.1 }))
}

fn estimate(posed: Problem) -> Answer {
  (steered, tide) = (given(posed, "Steered"), given(posed, "Tidal stream"))
  heading = figure(steered) + compass_error(posed)
  logged = figure(given(posed, "Distance by log"))
  by_log = laid_off(miles_of(posed.start), heading + slide(posed, heading), logged)
  pin_at(laid_off(by_log, figure(tide), figure(tide, index: 1) * figure(steered, index: 1) / 60.0))
}

// This takes the corner of the cocked hat where the first two lines cross.
fn fix(posed: Problem, printed: Chart) -> Answer {
  sighted = printed.landmarks.filter(it => given(posed, it.name) != "")
  bearings = sighted.map(it => figure(given(posed, it.name)) + easterly(given(posed, "Variation")))
  (a, b) = (miles_of(sighted[0].position), miles_of(sighted[1].position))
  (first, second) = (bearings[0].to_radians(), bearings[1].to_radians())
  miles = ((b.0 - a.0) * second.cos() - (b.1 - a.1) * second.sin()) / (first - second).sin()
  pin_at(laid_off(a, bearings[0], miles))
}

fn order_for(posed: Problem, leg: Segment) -> Order {
  (from, to) = (miles_of(leg.from), miles_of(leg.to))
  (east, north) = (to.0 - from.0, to.1 - from.1)
  (speed, tide) = (figure(given(posed, "Boat speed")), given(posed, "Tidal stream"))
  (off_track, rate) = (figure(tide).to_radians() - east.atan2(north), figure(tide, index: 1))
  stemmed = (rate * off_track.sin() / speed).asin()
  water_track = (east.atan2(north) - stemmed).to_degrees()
  hours = (east * east + north * north).sqrt() / (speed * stemmed.cos() + rate * off_track.cos())
  Order {
    heading: bearing.nearest(water_track - slide(posed, water_track) - compass_error(posed)),
    minutes: navigation.whole_minutes(60.0 * hours),
  }
}

test "a candidate who works only from the briefing and the chart passes every problem" {
  paper = Paper(each(1..=30))
  for exercise in Exercise.all {
    for level in Level.all {
      posed = paper.problem(exercise, level)
      waypoints = posed.safe_waypoints()
      answer: Answer = match exercise {
        :fix => fix(posed, paper.printed)
        :estimate => estimate(posed)
        else => :plan(waypoints, posed.legs(waypoints).map(leg => order_for(posed, leg)))
      }

      expect marking.mark(posed, paper.printed.hazards, answer).verdict is :passed
    }
  }
}
