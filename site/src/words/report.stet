// What the debrief says.
import ../rules/bearing { Correction }
import ../rules/hazard { Crossing, Strike }
import ../rules/marking { Debrief, Verdict }
import ../rules/navigation { Order }
import ../rules/problem { Answer, Problem }
import ../rules/slip { Mistake, Slip, worked_answer }
import ../rules/tides { Tide }
import ../rules/tolerance
import ./notation {
  bearing_text, correction_text, hour_text, knots_text, miles_text, period_text, position_text,
  range_text, time_text,
}

// One figure of the answer, ticked or crossed.
pub data Check { key given: Text, remark: Text, is_right: Bool }

pub fn headline(verdict: Verdict) -> Text {
  claim (result == "Passed") == (verdict is :passed)
  claim if verdict is :aground(strike) and strike.hazard.danger != :uncharted {
    result.ends_with(strike.hazard.name)
  }

  claim if verdict is :unsafe_route(crossing) { result.ends_with(crossing.hazard.name) }

  match verdict {
    :passed => "Passed"
    :wide => "Not close enough"
    :aground(strike) if strike.hazard.danger == :uncharted => "Off the chart"
    :aground(strike) => "Aground on {strike.hazard.name}"
    :unsafe_route(crossing) => "Route crosses {crossing.hazard.name}"
  }
}

pub fn outcome(posed: Problem, debrief: Debrief) -> Text {
  time = debrief.minutes_afloat().round().to_int_clamped().with_noun("minute", "minutes")
  if debrief.verdict is :aground(strike) {
    return "{accident(strike)} after {time}.{advice(debrief)}"
  }

  end = debrief.track.last()?.path.to else posed.start
  arrival = "After {time}, the boat is {miles_text(end.distance_to(posed.goal.position))} from {posed.goal.name}."
  if debrief.verdict is :unsafe_route(crossing) {
    "{objection(crossing)} {arrival}"
  } else {
    arrival
  }
}

fn objection(crossing: Crossing) -> Text {
  "Leg {crossing.leg + 1} is plotted across {crossing.hazard.name}, at the yellow diamond. A route that touches a hazard never passes, even if the boat misses it."
}

fn accident(strike: Strike) -> Text {
  if strike.hazard.danger == :uncharted {
    "The boat reaches uncharted water"
  } else {
    "The boat strikes"
  }
}

fn advice(debrief: Debrief) -> Text {
  if not tolerance.agrees(debrief.answer, debrief.right_answer) { return "" }
  " Your figures are good, but a track that touches a hazard never passes. Give it more room."
}

pub fn checks(debrief: Debrief) -> List<Check> {
  claim if (debrief.answer, debrief.right_answer) is (:position(_), :position(_)) {
    result.size == 1
      and result[0].is_right == tolerance.agrees(debrief.answer, debrief.right_answer)
  }

  match (debrief.answer, debrief.right_answer) {
    (:position(given), :position(right)) => [
      Check {
        given: position_text(given),
        remark: "{error_text(given.distance_to(right))} from {position_text(right)}",
        is_right: tolerance.positions_agree(given, right),
      },
    ]
    (:plan(_, given), :plan(_, right)) => List.filled_by(right.size, i => i).flat_map(i => {
      order_checks(if right.size == 1 { "" } else { "Leg {i + 1}: " }, given[i], right[i])
    })
    else => []
  }
}

// Rounding up keeps an answer that's just outside the tolerance from reading as just on it.
fn error_text(distance: F64) -> Text { miles_text((distance / 10.0).ceil() * 10.0) }

fn order_checks(leg: Str, given: Order, right: Order) -> List<Check> {
  claim result.size == 2
  claim result[0].is_right == tolerance.is_heading_close(given, right)
  claim result[1].is_right == tolerance.is_time_close(given, right)

  [
    Check {
      given: "{leg}{bearing_text(given.heading)}C",
      remark: difference(
        bearing.gap(given.heading, right.heading),
        "°",
        "{bearing_text(right.heading)}C",
      ),
      is_right: tolerance.headings_agree(given, right),
    },
    Check {
      given: "{leg}{given.minutes} min",
      remark: difference((given.minutes - right.minutes).abs(), " min", "{right.minutes} min"),
      is_right: tolerance.times_agree(given, right),
    },
  ]
}

fn difference(amount: Int, unit: Str, right: Str) -> Text {
  if amount == 0 { "exactly right" } else { "{amount}{unit} from {right}" }
}

pub fn mistake_title(mistake: Mistake) -> Text {
  if mistake.only_leg is some(leg) {
    "{mistake.slip.title} on leg {leg + 1}"
  } else {
    mistake.slip.title
  }
}

// The figures that the mistake leads to, so that the learner can judge the match.
pub fn evidence(posed: Problem, answer: Answer, mistake: Mistake) -> Text {
  figures = match worked_answer(posed, answer.waypoints(), mistake) {
    :position(point) => position_text(point)
    :plan(_, orders) =>
      orders.map(it => "{bearing_text(it.heading)}C for {it.minutes} min").join(", then ")
  }

  "This slip alone gives {figures}."
}

pub fn lesson(posed: Problem, made: Slip) -> Text {
  conditions = posed.conditions
  match made {
    :variation_backward | :variation_forgotten => correction_lesson(posed, conditions.variation)
    :deviation_backward | :deviation_forgotten => match conditions.deviation {
      :fixed(degrees) => correction_lesson(posed, degrees)
      :by_card(_) => card_lesson(posed)
    }
    :both_backward =>
      "Remember CADET: from Compass, ADd East for True. From true to compass, it's the other way."
    :deviation_on_sights =>
      "Deviation belongs to the steering compass. Correct a hand bearing for variation only."
    :tide_reversed => "Unlike a wind, a stream is named for where it goes. This one carries you toward {bearing_text(conditions.stream().set)}T."
    :tide_forgotten =>
      "The water itself is moving, and neither the compass nor the log can feel it."
    :whole_hour_of_tide => "The rate is for an hour. Scale it to the time that you sailed."
    :tide_joined_to_goal =>
      "Swing one hour of boat speed from the tide's end, and use the point where it cuts the track."
    :timed_by_boat_speed =>
      "The tide changes your speed too. Time the leg by speed over the ground."
    :leeway_backward | :leeway_forgotten =>
      "The boat slides away from the wind, so her water track is downwind of her heading."
    :reciprocal => "Every line has two bearings. Use the end that points the way you're going."
    :longitude_scale => "A mile is a minute of latitude, so measure at the side of the chart. A minute of longitude is shorter."
    :hour_too_early => "A tidal hour runs from 30 minutes before its time to 30 after, and a boundary belongs to the later hour.{right_hour(conditions.tide)}"
    :hour_too_late => "A tidal hour begins only 30 minutes before its time. Forgetting to take an hour off summer time makes you a row late too.{right_hour(conditions.tide)}"
    :hour_mirrored => "The hours before high water are minus, and those after it are plus.{right_hour(conditions.tide)}"
    :spring_rate => "The spring rate is only for a day with the mean spring range. On a smaller range, the stream is weaker.{right_rate(conditions.tide)}"
    :neap_rate => "The neap rate is only for a day with the mean neap range. On a bigger range, the stream is stronger.{right_rate(conditions.tide)}"
  }
}

fn right_hour(tide: Tide) -> Text {
  :by_table(almanac) = tide else return ""
  " You left at {time_text(almanac.leaves.in_ut())} UT, and {hour_text(almanac.hour())} is from {period_text(almanac)}."
}

fn right_rate(tide: Tide) -> Text {
  :by_table(almanac) = tide else return ""
  " Today's {range_text(almanac.range)} gives {knots_text(almanac.stream().rate)}."
}

fn correction_lesson(posed: Problem, correction: Correction) -> Text {
  is_toward_true = posed.asks_for_position()
  way = if is_toward_true { "From compass to chart" } else { "From chart to compass" }
  verb = if (correction > 0) == is_toward_true { "added" } else { "subtracted" }
  "{way}, {correction_text(correction)} is {verb}. {compass_rhyme}"
}

// A card has another figure for each leg, so this gives the rule for both names.
fn card_lesson(posed: Problem) -> Text {
  if posed.asks_for_position() {
    "Enter the card by the compass heading. From compass to chart, east is added and west is subtracted. {compass_rhyme}"
  } else {
    "Enter the card by the magnetic heading. From chart to compass, east is subtracted and west is added. {compass_rhyme}"
  }
}

const compass_rhyme = "Error west, compass best; error east, compass least."
