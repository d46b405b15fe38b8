import ../rules/navigation { BoatSpeed, Stream }
import ../rules/samples {
  crossing, fixing, reckoning, tabled_crossing, tabled_passage, tabled_reckoning,
}
import ../rules/setter { Paper }
import ../rules/syllabus { Exercise, Level }

fn sums(posed: Problem) -> List<Text> {
  parts(posed, [])[0].sums.map(it => "{it.label}: {it.value}")
}

fn ends(posed: Problem) -> List<(Role, Point)> {
  parts(posed, [])[0].strokes.map(it => (it.role, Point.nearest(it.line.to)))
}

test "the working for a course to steer" {
  expect sums(crossing) == [
    "Ground track: 000°T, 3.60 M",
    "Tide: 090°T, 2.0 kn",
    "Water track: 337°T, 5.2 kn",
    "Leeway, 5° upwind: 332°T",
    "Variation 10°W: 342°M",
    "Deviation 4°E: 338°C",
    "Speed over the ground: 4.80 kn",
    "Steer: 338°C for 45 min",
  ]
  cut = Point { x: 5000, y: 1200 }
  expect ends(crossing)
    == [(:ground_track, cut), (:tide, Point { x: 7000, y: 6000 }), (:water_track, cut)]
}

test "the working for an estimated position" {
  expect sums(reckoning) == [
    "Steered: 001°C",
    "Deviation 4°E: 005°M",
    "Variation 10°W: 355°T",
    "Water track, 5° downwind: 000°T, 2.60 M",
    "Tide, 30 min at 2.0 kn: 090°T, 1.00 M",
    "Estimate: 51°20.60′N 19°30.40′W",
  ]
  expect ends(reckoning)
    == [(:water_track, Point { x: 5000, y: 3400 }), (:tide, Point { x: 6000, y: 3400 })]
}

test "the working for a fix" {
  expect sums(fixing)
    == ["A: 010°M → 000°T", "B: 100°M → 090°T", "C: 235°M → 225°T", "Fix: 51°18.00′N 19°32.00′W"]
  expect parts(fixing, [])[0].strokes.count(it => it.line.distance_to(fixing.start.vector()) < 1.0)
    == 3
}

fn lines(part: Part) -> List<Text> { part.sums.map(it => "{it.label}: {it.value}") }

test "with tables, the stream is looked up first, and the card once variation has been applied" {
  [stream, course] = parts(tabled_crossing, []) else panic("there aren't two parts")
  expect lines(stream).last() == "Stream: 250°T, 1.8 kn" and stream.rows_used == ["HW+2"]
  expect lines(course)[1..9] == [
    "Tide: 250°T, 1.8 kn",
    "Water track: 160°T, 5.0 kn",
    "Leeway, 7° upwind: 153°T",
    "Variation 12°W: 165°M",
    "Card at 155°M: 5°E",
    "Card at 182°M: 2°E",
    "165°M is 10 ÷ 27 of the way: 3.89°E",
    "Deviation 4°E: 161°C",
  ]
  expect course.rows_used == ["150°C", "180°C"]
}

test "an estimate reads the card by compass, even where it gives no deviation" {
  expect lines(parts(tabled_reckoning, [])[1])[1..5] == [
    "Card at 120°C: 6°E",
    "Card at 150°C: 5°E",
    "135°C is 15 ÷ 30 of the way: 5.50°E",
    "Deviation 6°E: 141°M",
  ]
  posed = Problem { ..tabled_reckoning, question: :estimate(Order { heading: 20, minutes: 30 }) }
  expect lines(parts(posed, [])[1])[3..5]
    == ["020°C is 20 ÷ 30 of the way: 0°", "Deviation 0°: 020°M"]
}

test "each leg of a passage reads the card for itself" {
  worked = parts(tabled_passage, tabled_passage.safe_waypoints())
  expect worked.flat_map(lines).filter(it => it.starts_with("Deviation"))
    == ["Deviation 3°E: 169°C", "Deviation 6°W: 295°C"]
  expect worked.map(it => it.rows_used.join(" ")) == ["HW+2", "150°C 180°C", "270°C 300°C"]
}

// Start is 0.62 of a mile from the south edge, and the tide sets toward it at 1.6 knots.
test "a tidal triangle isn't drawn off the chart where the tide sets toward its edge" {
  posed = Paper(5).problem(:passage, :crew)
  for stroke in parts(posed, posed.safe_waypoints())[0].strokes {
    expect sheet.holds(stroke.line.from) and sheet.holds(stroke.line.to)
  }
}

// A waypoint can be anywhere that's a fifth of a mile inside the chart.
type Easting = Int where 200 <= it <= 11_800
type Northing = Int where 200 <= it <= 8_800

// A triangle is for an hour, unless the sums say otherwise.
fn stated_minutes(part: Part) -> Int {
  stated = part.sums.first_where(it => it.label == "Triangle drawn for") else return 60
  stated.value.strip_suffix(" min")?.to_int() else panic("it isn't a time")
}

test "any leg's triangle is all on the chart, closes, and is to scale for the time that's stated" (
  speed: BoatSpeed,
  stream: Stream,
  from: (Easting, Northing),
  to: (Easting, Northing),
) {
  path = Segment { from: Point { x: from.0, y: from.1 }, to: Point { x: to.0, y: to.1 } }
  if stream.rate == 0 or path.from.distance_to(path.to) < 0.5 * mile { return }
  part = leg("Leg 1", Conditions { speed, tide: :given(stream) }, path)
  [ground, tide, water] = part.strokes.map(it => it.line) else panic("it isn't a triangle")
  expect [ground, tide, water].all(side => sheet.holds(side.from) and sheet.holds(side.to))
  expect ground.from == path.from.vector() and tide.from == ground.from and water.from == tide.to
  expect ground.distance_to(water.to) < 0.001 and ground.distance_to(path.to.vector()) < 0.001

  hours = F64(stated_minutes(part)) / 60.0
  expect tide.run().distance_to(vector.polar(F64(stream.set), F64(100 * stream.rate) * hours))
    < 0.001
  expect water.run().length().is_near(F64(100 * speed) * hours, 0.001)
}

test "on a real problem, the working is all on the paper" {
  paper = Paper(each(1..=10))
  for exercise in Exercise.all {
    for level in Level.all {
      posed = paper.problem(exercise, level)
      for stroke in parts(posed, posed.safe_waypoints()).flat_map(it => it.strokes) {
        expect [stroke.line.from, stroke.line.to].all(it => sheet.holds(it, inset: -sheet.margin))
      }
    }
  }
}
