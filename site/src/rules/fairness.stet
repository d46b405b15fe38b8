// What makes a problem fit to set.
import ../chart/chart { Chart }
import ../chart/sheet
import ./bearing
import ./geometry { Segment }
import ./hazard { has_sea_room }
import ./marking
import ./navigation { Stretch }
import ./problem { Answer, Problem }
import ./slip { Mistake, Slip, worked_answer }
import ./tolerance
import ./vector { mile }

// This is more than any answer that's within tolerance can stray from a single leg.
const sea_room = 0.32 * mile
const longest_leg_minutes = 80

pub fn is_fair(posed: Problem, printed: Chart) -> Bool {
  right = worked_answer(posed, posed.safe_waypoints(), none)
  track = posed.conditions.sail(posed.start, posed.orders(right))
  printed.places().all(place => place.position.distance_to(posed.start) > mile)
    and can_be_sailed(posed, track)
    and (posed.conditions.deviation is :fixed(_) or arrives(posed, track))
    and every_slip_shows(posed, right)
    and can_be_plotted(posed, printed)
    and track.all(stretch => has_sea_room(stretch.path, printed.hazards, sea_room))
}

// The wind has to be plainly on one side, or it wouldn't be clear which way the leeway goes.
fn can_be_sailed(posed: Problem, track: [Stretch]) -> Bool {
  wind = posed.conditions.wind
  track.last() is some(last)
    and 15 <= last.minutes <= longest_leg_minutes
    and (wind.leeway == 0 or track.all(it => 50 <= bearing.gap(it.heading, wind.from) <= 140))
}

// Rounding on a card can leave the right headings 1° out, which adds up over long legs.
fn arrives(posed: Problem, track: [Stretch]) -> Bool {
  track.last() is some(last) and tolerance.positions_agree(last.path.to, posed.goal.position)
}

// A classic slip's exact figures fail. Ones that are near those may still pass, with a caution.
fn every_slip_shows(posed: Problem, right: Answer) -> Bool {
  Slip.all.filter(it => it.is_possible(posed)).all(made => {
    not tolerance.agrees(worked_answer(posed, right.waypoints(), Mistake { slip: made }), right)
  })
}

// The construction fits on the chart and within reach of the instruments, and a passage has
// something to go round.
fn can_be_plotted(posed: Problem, printed: Chart) -> Bool {
  (conditions, start) = (posed.conditions, posed.start.vector())
  direct = Segment { from: posed.start, to: posed.goal.position }
  match posed.question {
    :fix(sights) => sights.all(it => it.landmark.position.distance_to(posed.start) < 6.5 * mile)
    :estimate(run) => sheet.holds(start + conditions.through_water(run), inset: sea_room)
    :steer => {
      course = conditions.course(direct.line().run())
      after_an_hour = direct.line().at(course.made_good_hourly / course.distance)
      [start + conditions.stream().drift(60), after_an_hour].all(
        it => sheet.holds(it, inset: sea_room)
      )
    }
    :passage(_) => not has_sea_room(direct, printed.hazards, 0.0)
      and marking.mark(posed, printed.hazards, worked_answer(posed, [], none)).verdict
        is :aground(_)
  }
}
