import ../rules/marking
import ../rules/problem { Answer }
import ../rules/samples {
  almanac, crossing, fixing, reckoning, tabled_crossing, tabled_passage, tabled_reckoning,
}
import ../rules/setter { Paper }
import ../rules/syllabus { Exercise, Level }
import ../rules/tides { Almanac, Departure }
import ./candidate { Candidate }
import ./tables

fn lines(posed: Problem) -> List<Text> { facts(posed).map(it => "{it.label}: {it.value}") }

test "a course to steer comes with every figure that it depends on" {
  expect lines(crossing) == [
    "Boat speed: 5.2 kn",
    "Tidal stream: sets 090°T at 2.0 kn",
    "Wind: from W, 5° leeway",
    "Variation: 10°W",
    "Steering compass deviation: 4°E",
  ]
}

expect lines(reckoning)[..2] == ["Steered: 001°C for 30 min", "Distance by log: 2.60 M"]
expect lines(fixing)[..4] == ["A: 010°M", "B: 100°M", "C: 235°M", "Variation: 10°W"]

test "tables take the place of the stream and the deviation" {
  expect lines(tabled_crossing) == [
    "Boat speed: 5.0 kn",
    "Leaving Start: 1245 summer time",
    "High water: 1015 UT",
    "Range today: 3.6 m",
    "Wind: from E, 7° leeway",
    "Variation: 12°W",
  ]
  expect story(tabled_crossing).ends_with(
    "how long? Your clock is on summer time, an hour ahead of UT. The stream of the hour in which you leave holds for the whole problem."
  )
}

test "the briefing says when the clock is on UT" {
  var posed = tabled_crossing
  posed.conditions.tide = :by_table(Almanac { ..almanac, leaves: Departure { clock: 9 * 60 + 5 } })
  expect lines(posed)[1] == "Leaving Start: 0905 UT" and story(posed).contains("clock is on UT.")
}

test "the method explains each lookup, where there's one to make" {
  for (posed, column) in [
    (tabled_crossing, "that magnetic"),
    (tabled_passage, "that magnetic"),
    (tabled_reckoning, "the compass"),
  ] {
    steps = method(posed)
    expect steps[0].contains("summer time") and steps[1].contains("neap rate")
    expect steps.count(it => it.contains("deviation card by {column} heading")) == 1
  }

  expect not method(each(crossing, reckoning)).any(it => it.contains("card") or it.contains("UT"))
}

fn candidate_for(posed: Problem) -> Candidate {
  listed = tables.listings(posed)
  Candidate {
    facts: facts(posed),
    rows: listed.flat_map(it => it.rows.map(cells => cells.join(" "))),
    notes: listed.map(it => it.note),
  }
}

test "a candidate who works only from the briefing, the tables and the chart passes every problem" {
  paper = Paper(each(1..=30))
  for exercise in Exercise.all {
    for level in Level.all {
      posed = paper.problem(exercise, level)
      (learner, waypoints) = (candidate_for(posed), posed.safe_waypoints())
      answer: Answer = match exercise {
        :fix => :position(learner.fix(paper.printed.landmarks.map(it => (it.name, it.position))))
        :estimate => :position(learner.estimate(posed.start))
        else => :plan(waypoints, posed.legs(waypoints).map(leg => learner.order(leg.from, leg.to)))
      }

      expect marking.mark(posed, paper.printed.hazards, answer).verdict is :passed
    }
  }
}

test "the tables that are shown give exactly the stream and the deviation that the boat has" {
  paper = Paper(each(1..=30))
  for exercise in Exercise.all {
    posed = paper.problem(exercise, :navigator)
    (learner, conditions) = (candidate_for(posed), posed.conditions)
    expect learner.stream() == (F64(conditions.stream().set), F64(conditions.stream().rate) / 10.0)
    for heading in 0..360 by 7 {
      expect learner.deviation(F64(heading), 0) == F64(conditions.deviation.on(:compass, heading))
      expect learner.deviation(F64(heading), 2) == F64(conditions.deviation.on(:magnetic, heading))
    }
  }
}
