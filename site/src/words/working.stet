// The model answer: its sums, and the construction that goes with them.
import ../chart/sheet
import ../rules/bearing { Bearing, Correction }
import ../rules/deviation { Column, Deviation }
import ../rules/geometry { Point, Segment }
import ../rules/navigation { Conditions, Order, Stream }
import ../rules/problem { Problem, Sight }
import ../rules/vector { Line, mile }
import ./briefing { Fact, fact }
import ./lookups
import ./notation { bearing_text, correction_text, knots_text, miles_text, position_text }

// By convention, the number of arrowheads says what a line stands for.
pub table Role  | arrowheads: Int | label: Str {
  position_line | 1               | "Position line"
  water_track   | 1               | "Water track"
  ground_track  | 2               | "Ground track"
  tide          | 3               | "Tide"
}

pub data Stroke { role: Role, line: Line }

// `rows_used` has the first cell of each row of a table that the sums read.
pub data Part {
  key title: Text,
  sums: List<Fact>,
  strokes: List<Stroke> = [],
  rows_used: List<Text> = [],
}

pub fn parts(posed: Problem, waypoints: [Point]) -> List<Part> {
  :by_table(almanac) = posed.conditions.tide else return chartwork(posed, waypoints)
  found = lookups.in_streams(almanac)
  [Part { title: "The tidal stream", sums: found.steps, rows_used: found.rows }]
    + chartwork(posed, waypoints)
}

fn chartwork(posed: Problem, waypoints: [Point]) -> List<Part> {
  match posed.question {
    :fix(sights) => [fix(posed, sights)]
    :estimate(run) => [estimate(posed, run)]
    :steer | :passage(_) => {
      legs = posed.legs(waypoints)
      List.filled_by(legs.size, i => {
        leg(
          if legs.size == 1 { "To {posed.goal.name}" } else { "Leg {i + 1}" },
          posed.conditions,
          legs[i],
        )
      })
    }
  }
}

fn fix(posed: Problem, sights: [Sight]) -> Part {
  variation = posed.conditions.variation
  var part = Part { title: "With variation of {correction_text(variation)}", sums: [], strokes: [] }

  for sight in sights {
    corrected = bearing_text(bearing.to_true(sight.magnetic, variation))
    part.sums.push(fact(sight.landmark.name, "{bearing_text(sight.magnetic)}M → {corrected}T"))
    length = sight.landmark.position.distance_to(posed.start) + 0.6 * mile
    part.strokes.push(Stroke {
      role: :position_line,
      line: sight.position_line(variation, length: length),
    })
  }

  part.sums.push(fact("Fix", position_text(posed.start)))
  part
}

fn estimate(posed: Problem, run: Order) -> Part {
  conditions = posed.conditions
  (start, stream) = (posed.start.vector(), conditions.stream())
  water = Line { from: start, to: start + conditions.through_water(run) }
  tide = Line { from: water.to, to: start + conditions.over_ground(run) }

  var sums: List<Fact> = [fact("Steered", "{bearing_text(run.heading)}C")]
  magnetic = bearing.to_true(run.heading, conditions.deviation.on(:compass, run.heading))
  rows_used =
    allow_for(edit sums, conditions.deviation, :compass, run.heading, "{bearing_text(magnetic)}M")
  correct(
    edit sums,
    "Variation",
    conditions.variation,
    "{bearing_text(conditions.true_heading(run.heading))}T",
  )
  leeway = if conditions.wind.leeway == 0 { "" } else { ", {conditions.wind.leeway}° downwind" }
  sums.push(fact("Water track{leeway}", run_text(water)))
  sums.push(fact("Tide, {run.minutes} min at {knots_text(stream.rate)}", run_text(tide)))
  sums.push(fact("Estimate", position_text(Point.nearest(tide.to))))

  strokes: List<Stroke> = [
    Stroke { role: :water_track, line: water },
    Stroke { role: :tide, line: tide },
  ]
  Part { title: "From Start", sums, strokes, rows_used }
}

fn leg(title: Str, conditions: Conditions, path: Segment) -> Part {
  course = conditions.course(path.line().run())
  (headings, stream) = (course.headings, conditions.stream())
  var sums: List<Fact> = [fact("Ground track", run_text(path.line()))]
  if stream.rate > 0 {
    sums.push(fact("Tide", "{bearing_text(stream.set)}T, {knots_text(stream.rate)}"))
    sums.push(
      fact("Water track", "{bearing_text(headings.water_track)}T, {knots_text(conditions.speed)}")
    )
  }

  if conditions.wind.leeway > 0 {
    sums.push(
      fact("Leeway, {conditions.wind.leeway}° upwind", "{bearing_text(headings.true_heading)}T")
    )
  }

  correct(edit sums, "Variation", conditions.variation, "{bearing_text(headings.magnetic)}M")
  rows_used = allow_for(
    edit sums,
    conditions.deviation,
    :magnetic,
    headings.magnetic,
    "{bearing_text(headings.compass)}C",
  )
  sums.push(fact("Speed over the ground", "{(course.made_good_hourly / mile).to_fixed(2)} kn"))
  sums.push(fact("Steer", "{bearing_text(course.order.heading)}C for {course.order.minutes} min"))
  track = path.line()
  if stream.rate == 0 {
    return Part { title, sums, strokes: [Stroke { role: :ground_track, line: track }], rows_used }
  }

  minutes = triangle_minutes.first_where(it => {
    triangle(stream, track, course.made_good_hourly, it).all(side => sheet.holds(side.line.to))
  }) else panic("a leg is too near the edge for any triangle")

  if minutes != 60 { sums.push(fact("Triangle drawn for", "{minutes} min")) }
  Part {
    title,
    sums,
    strokes: triangle(stream, track, course.made_good_hourly, minutes),
    rows_used,
  }
}

// A triangle is drawn for the longest of these times that fits on the chart. The last always does,
// since a leg is at least half a mile long, and its ends are a fifth of a mile from the edge.
const triangle_minutes = [60, 30, 15, 6, 3]

fn triangle(stream: Stream, track: Line, made_good_hourly: F64, minutes: Int) -> List<Stroke> {
  share = made_good_hourly / track.run().length() * F64(minutes) / 60.0
  tide_end = track.from + stream.drift(minutes)
  [
    Stroke { role: :ground_track, line: Line { ..track, to: track.at(max(share, 1.0)) } },
    Stroke { role: :tide, line: Line { ..track, to: tide_end } },
    Stroke { role: :water_track, line: Line { from: tide_end, to: track.at(share) } },
  ]
}

fn correct(edit sums: List<Fact>, name: Str, correction: Correction, corrected: Str) {
  if correction != 0 {
    sums.push(fact("{name} {correction_text(correction)}", corrected))
  }
}

// A card is shown being read even where it gives no deviation. Returns the rows that were used.
fn allow_for(
  edit sums: List<Fact>,
  given: Deviation,
  column: Column,
  heading: Bearing,
  corrected: Str,
) -> List<Text> {
  east = given.on(column, heading)
  :by_card(card) = given else {
    correct(edit sums, "Deviation", east, corrected)
    return []
  }

  found = lookups.in_card(card, column, heading)
  sums.append(found.steps + [fact("Deviation {correction_text(east)}", corrected)])
  found.rows
}

fn run_text(line: Line) -> Text {
  "{bearing_text(line.run().bearing())}T, {miles_text(line.run().length())}"
}
