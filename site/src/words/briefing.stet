// How a problem is put to the learner.
import ../rules/navigation { Conditions, distance_run }
import ../rules/problem { Problem }
import ../rules/tides { Tide }
import ./notation {
  bearing_text, correction_text, departure_text, knots_text, miles_text, range_text, time_text,
}

pub data Fact { key label: Text, value: Text }

const compass_points: List<Text> = ["N", "NE", "E", "SE", "S", "SW", "W", "NW"]

pub fn story(posed: Problem) -> Text {
  :by_table(almanac) = posed.conditions.tide else return situation(posed)
  clock = if almanac.leaves.is_summer_time { "summer time, an hour ahead of UT" } else { "UT" }
  "{situation(posed)} Your clock is on {clock}. The stream of the hour in which you leave holds for the whole problem."
}

fn situation(posed: Problem) -> Text {
  goal = posed.goal.name
  match posed.question {
    :fix(_) => "You take three bearings with the hand compass. Where are you? The skipper will set a course for {goal} from your fix."
    :estimate(_) => "Fog came down as you left Start. Where are you now? The skipper will set a course for {goal} from your estimate."
    :steer => "You're at Start, bound for {goal}. What compass heading should the helm steer, and for how long?"
    :passage(_) => "It's a flat calm, and the straight line from Start to {goal} isn't safe. Lay a route clear of danger, and give the helm each leg to motor."
  }
}

pub fn facts(posed: Problem) -> List<Fact> {
  conditions = posed.conditions
  var listed = List<Fact>()
  match posed.question {
    :fix(sights) => for sight in sights {
      listed.push(fact(sight.landmark.name, "{bearing_text(sight.magnetic)}M"))
    }
    :estimate(run) => {
      listed.push(fact("Steered", "{bearing_text(run.heading)}C for {run.minutes} min"))
      listed.push(fact("Distance by log", miles_text(distance_run(conditions.speed, run.minutes))))
    }
    :steer | :passage(_) => listed.push(fact("Boat speed", knots_text(conditions.speed)))
  }

  if posed.question is not :fix(_) { listed.append(wind_and_tide(conditions)) }
  listed.push(fact("Variation", correction_text(conditions.variation)))
  if conditions.deviation is :fixed(degrees) and degrees != 0 {
    listed.push(fact("Steering compass deviation", correction_text(degrees)))
  }

  listed
}

fn wind_and_tide(conditions: Conditions) -> List<Fact> {
  (tide, wind) = (tide_facts(conditions.tide), conditions.wind)
  if wind.leeway == 0 { return tide }
  tide + [fact("Wind", "from {compass_points[wind.from / 45]}, {wind.leeway}° leeway")]
}

fn tide_facts(tide: Tide) -> List<Fact> {
  match tide {
    :given(stream) => {
      flow = "sets {bearing_text(stream.set)}T at {knots_text(stream.rate)}"
      [fact("Tidal stream", if stream.rate == 0 { "slack" } else { flow })]
    }
    :by_table(almanac) => [
      fact("Leaving Start", departure_text(almanac.leaves)),
      fact("High water", "{time_text(almanac.high_water)} UT"),
      fact("Range today", range_text(almanac.range)),
    ]
  }
}

pub fn fact(label: Str, value: Str) -> Fact { Fact { label, value } }

// The way to go about it, without any of this problem's figures.
pub fn method(posed: Problem) -> List<Text> {
  if posed.conditions.tide is :by_table(_) {
    stream_lookup + chartwork(posed)
  } else {
    chartwork(posed)
  }
}

const stream_lookup: List<Text> = [
  "Put the time that you leave into UT, by taking an hour off summer time. Count the hours from high water to find your row. Each tidal hour runs from 30 minutes before its time to 30 after, and a boundary belongs to the later hour.",
  "Read that row's set. See how far the day's range is from neaps to springs, and go as far from the neap rate to the spring rate. Round to the nearest tenth, with halves up.",
]

const interpolation = "Interpolate between the rows on either side, and round to a whole degree, with halves away from zero."

fn chartwork(posed: Problem) -> List<Text> {
  has_leeway = posed.conditions.wind.leeway > 0
  upwind = if has_leeway { "Head up into the wind by the leeway. " } else { "" }
  downwind = if has_leeway { " Leeway takes you downwind of that." } else { "" }
  (card_by_compass, card_by_magnetic) = if posed.conditions.deviation is :by_card(_) {
    (
      "Enter the deviation card by the compass heading that you steered. {interpolation} ",
      " Apply variation first, and enter the deviation card by that magnetic heading. {interpolation}",
    )
  } else {
    ("", "")
  }

  to_compass = "{upwind}Go from true to compass: add westerly corrections, and subtract easterly ones.{card_by_magnetic}"
  match posed.question {
    :fix(_) => [
      "Go from magnetic to true: add easterly variation, or subtract westerly. A hand compass has no deviation.",
      "Slide the ring of the rules onto a landmark, turn them to its true bearing, and rule a line.",
      "Do the same for the other two, and drag the pin to where the lines cross. If they leave a triangle, take its middle.",
    ]
    :estimate(_) => [
      "{card_by_compass}Go from compass to true: add easterly corrections, and subtract westerly ones.{downwind}",
      "Rule that water track from Start, and mark the distance by log with the dividers.",
      "From there, lay off the tide for the time that you sailed. Drag the pin to its end.",
    ]
    :steer if posed.conditions.tide == tides.slack => [
      "Slide the ring of the rules onto Start, and drag a brass end onto the buoy. That end shows the true bearing.",
      to_compass,
      "Carry the red needle of the dividers to Start, and open the blue leg to the buoy. The minutes are 60 × distance ÷ speed.",
    ]
    :steer => [
      "Rule the ground track from Start through the buoy. Then lay off one hour of tide from Start.",
      "Open the dividers to one hour of boat speed, and swing an arc from the tide's end to cut the track.",
      "Lay the rules from the tide's end to that cut, and read the water track.",
      to_compass,
      "From Start to the cut is one hour over the ground. The minutes are 60 × distance ÷ that speed.",
    ]
    :passage(_) => [
      "Drag the waypoints until every leg is well clear of green shores, ringed patches and dotted danger lines.",
      "For each leg, lay off an hour of tide from its start, and swing an hour of boat speed to cut the track. Halve both until there's room.",
      to_compass,
      "Time each leg by its own speed over the ground.",
    ]
  }
}
