// What the learner is asked, and the forms that an answer takes.
import ../chart/chart { Place }
import ./bearing { Bearing, Correction }
import ./geometry { Point, Segment }
import ./navigation { Conditions, Order }
import ./vector { Line, Vector, mile, polar }

// A landmark's bearing by hand compass, which has no deviation.
pub data Sight { landmark: Place, magnetic: Bearing }

pub type Question =
  | fix(sights: [Sight; 3])
  | estimate(run: Order)
  | steer
  | passage(safe_waypoint: Point)

// `start` is where the boat really is. In a fix, that's what the learner has to find.
pub data Problem { question: Question, conditions: Conditions, start: Point, goal: Place }

// A plan has an order for each leg, and so one more order than it has waypoints.
pub type Answer = position(Point) | plan(waypoints: List<Point>, orders: List<Order>)

pub fn Problem.asks_for_position(self) -> Bool { @question is :fix(_) | :estimate(_) }

// The waypoints of one route that keeps clear of every hazard.
pub fn Problem.safe_waypoints(self) -> List<Point> {
  if @question is :passage(waypoint) { [waypoint] } else { [] }
}

pub fn Problem.stops(self, waypoints: [Point]) -> List<Point> {
  [@start] + waypoints + [@goal.position]
}

pub fn Problem.legs(self, waypoints: [Point]) -> List<Segment> {
  // The route runs from the start, through each waypoint in turn, to the buoy.
  claim result.size == waypoints.size + 1
  claim result[0].from == @start and result[waypoints.size].to == @goal.position
  claim every i, waypoint in waypoints {
    result[i].to == waypoint and result[i + 1].from == waypoint
  }

  claim every i in 0..result.size { result[i] == leg_of(self, waypoints, i) }

  stops = @stops(waypoints)
  List.filled_by(stops.size - 1, i => Segment { from: stops[i], to: stops[i + 1] })
}

pub spec fn leg_of(posed: Problem, waypoints: [Point], index: Int) -> Segment {
  require 0 <= index <= waypoints.size

  Segment {
    from: if index == 0 { posed.start } else { waypoints[index - 1] },
    to: if index == waypoints.size { posed.goal.position } else { waypoints[index] },
  }
}

pub fn Answer.waypoints(self) -> List<Point> {
  claim if self is :plan(plotted, _) { result == plotted }

  if self is :plan(waypoints, _) { waypoints } else { [] }
}

// Only in a passage does the learner lay a route.
pub fn Problem.plotted_route(self, answer: Answer) -> List<Segment> {
  if @question is :passage(_) { @legs(answer.waypoints()) } else { [] }
}

// What the boat does from the start if the skipper believes this answer. Given a position, the
// skipper works out a faultless course from there to the buoy.
pub fn Problem.orders(self, answer: Answer) -> List<Order> {
  claim if answer is :plan(_, stated) { result == stated }
  claim if answer is :position(believed) {
    result.last() == @conditions.course(believed.run_to(@goal.position)).order
      and if @question is :estimate(run) {
        result.size == 2 and result[0] == run
      } else {
        result.size == 1
      }
  }

  match answer {
    :plan(_, orders) => orders
    :position(believed) => {
      onward = @conditions.course(believed.run_to(@goal.position)).order
      if @question is :estimate(run) { [run, onward] } else { [onward] }
    }
  }
}

// The line runs from the landmark back toward the boat.
pub fn Sight.position_line(self, correction: Correction, length: F64 = mile) -> Line {
  from = @landmark.position.vector()
  back = bearing.reciprocal(bearing.to_true(@magnetic, correction))
  Line { from, to: from + polar(F64(back), length) }
}

// The middle of the "cocked hat", which is the small triangle where three position lines cross.
pub fn fix_from(sights: [Sight; 3], correction: Correction) -> Point {
  lines = sights.map(sight => sight.position_line(correction))
  var sum = Vector {}
  for i, line in lines {
    sum += line.at(line.cut_by(lines[(i + 1) % 3]) else panic("two position lines are parallel"))
  }

  Point.nearest(sum / 3.0)
}
