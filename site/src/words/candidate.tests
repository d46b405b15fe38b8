// A candidate who has only the briefing, the tables and the chart, and their own sums. Positions
// are in miles east and north.
import ../rules/bearing
import ../rules/geometry { Point }
import ../rules/navigation { Order }
import ../rules/vector { Vector }
import ./briefing { Fact }

// The words that they're shown. Each row of a table has spaces between its cells.
pub data Candidate { facts: List<Fact>, rows: List<Text>, notes: List<Text> }

fn miles_of(point: Point) -> (F64, F64) { (F64(point.x) / 1000.0, -F64(point.y) / 1000.0) }

fn Candidate.given(self, label: Str) -> Text {
  @facts.first_where(it => it.label == label)?.value else ""
}

// A figure that the briefing leaves out is zero.
fn figure(text: Str, index: Int = 0) -> F64 {
  words = text.replace("°", " ").split(' ').list()
  words.filter_map(it => it.to_float()).get(index) else 0.0
}

fn easterly(text: Str) -> F64 {
  figure(text) * if text.ends_with("W") { -1.0 } else { 1.0 }
}

fn Candidate.variation(self) -> F64 { easterly(@given("Variation")) }

// The card's first cell is by compass, and its third is magnetic.
pub fn Candidate.deviation(self, heading: F64, cell: Int) -> F64 {
  card = @rows.filter(it => it.contains("°C")).map(it => it.split(' ').list().map(word => "{word}"))
  if card.is_empty() { return easterly(@given("Steering compass deviation")) }

  clockwise =
    card.map(row => ((figure(row[cell]) - heading.round() + 720.0) % 360.0, easterly(row[1])))
  (ahead, next) = clockwise.min_by(it => it.0) else panic("there's no card")
  (round_to, last) = clockwise.max_by(it => it.0) else panic("there's no card")
  (next + (last - next) * ahead / (ahead + 360.0 - round_to)).round()
}

fn minutes_of(time: Str) -> F64 { (figure(time) / 100.0).floor() * 60.0 + figure(time) % 100.0 }

fn tenths(text: Str, index: Int = 0) -> F64 { (10.0 * figure(text, index: index)).round() }

// The set and the rate.
pub fn Candidate.stream(self) -> (F64, F64) {
  (tide, leaving) = (@given("Tidal stream"), @given("Leaving Start"))
  if leaving == "" { return (figure(tide), figure(tide, index: 1)) }

  in_ut = minutes_of(leaving) - if leaving.ends_with("summer time") { 60.0 } else { 0.0 }
  var hour = -6
  while in_ut >= minutes_of(@given("High water")) + 60.0 * F64(hour) + 30.0 { hour += 1 }
  name = if hour == 0 { "HW " } else if hour < 0 { "HW−{-hour} " } else { "HW+{hour} " }
  row = @rows.first_where(it => it.starts_with(name)) else panic("there's no such row")
  means = @notes.first_where(it => it.contains("Mean ranges")) else panic("there are no ranges")
  (springs, neaps) = (tenths(row, index: 1), tenths(row, index: 2))
  (spring_range, neap_range) = (tenths(means), tenths(means, index: 1))
  rise =
    (springs - neaps) * (tenths(@given("Range today")) - neap_range) / (spring_range - neap_range)
  (figure(row), (neaps + rise).round() / 10.0)
}

// The boat slides to starboard if the wind is on her port side.
fn Candidate.slide(self, heading: F64) -> F64 {
  wind = @given("Wind")
  points = [
    ("N", 0.0), ("E", 90.0), ("S", 180.0), ("W", 270.0),
    ("NE", 45.0), ("SE", 135.0), ("SW", 225.0), ("NW", 315.0),
  ]
  (_, from) = points.first_where(it => wind.starts_with("from {it.0},")) else return 0.0
  figure(wind) * if (from - heading).to_radians().sin() < 0.0 { 1.0 } else { -1.0 }
}

fn laid_off(from: (F64, F64), degrees: F64, miles: F64) -> (F64, F64) {
  (from.0 + miles * degrees.to_radians().sin(), from.1 + miles * degrees.to_radians().cos())
}

fn pin_at(miles: (F64, F64)) -> Point {
  Point.nearest(Vector { x: 1000.0 * miles.0, y: -1000.0 * miles.1 })
}

pub fn Candidate.estimate(self, start: Point) -> Point {
  (steered, (set, rate)) = (@given("Steered"), @stream())
  heading = figure(steered) + @deviation(figure(steered), 0) + @variation()
  logged = figure(@given("Distance by log"))
  by_log = laid_off(miles_of(start), heading + @slide(heading), logged)
  pin_at(laid_off(by_log, set, rate * figure(steered, index: 1) / 60.0))
}

// This takes the corner of the cocked hat where the first two lines cross.
pub fn Candidate.fix(self, landmarks: [(Text, Point)]) -> Point {
  sighted = landmarks.filter(it => @given(it.0) != "")
  bearings = sighted.map(it => figure(@given(it.0)) + @variation())
  (a, b) = (miles_of(sighted[0].1), miles_of(sighted[1].1))
  (first, second) = (bearings[0].to_radians(), bearings[1].to_radians())
  miles = ((b.0 - a.0) * second.cos() - (b.1 - a.1) * second.sin()) / (first - second).sin()
  pin_at(laid_off(a, bearings[0], miles))
}

pub fn Candidate.order(self, start: Point, end: Point) -> Order {
  (from, to) = (miles_of(start), miles_of(end))
  (east, north) = (to.0 - from.0, to.1 - from.1)
  (speed, (set, rate)) = (figure(@given("Boat speed")), @stream())
  off_track = set.to_radians() - east.atan2(north)
  stemmed = (rate * off_track.sin() / speed).asin()
  water_track = (east.atan2(north) - stemmed).to_degrees()
  magnetic = water_track - @slide(water_track) - @variation()
  hours = (east * east + north * north).sqrt() / (speed * stemmed.cos() + rate * off_track.cos())
  Order {
    heading: bearing.nearest(magnetic - @deviation(magnetic, 2)),
    minutes: navigation.whole_minutes(60.0 * hours),
  }
}
