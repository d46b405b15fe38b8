// An answer that's still being written. Its figures stay as they were typed until it's handed in.
import json { Json }
import ../chart/sheet
import ../rules/bearing { Bearing }
import ../rules/geometry { Point }
import ../rules/navigation { Minutes, Order }
import ../rules/problem { Answer, Problem }
import ../rules/vector { Vector, mile }

const most_legs = 4
const shortest_leg = 0.5 * mile

pub data Leg { to: Point, heading: Text = "", minutes: Text = "" }
pub Leg is Json

// The last leg ends at the buoy, and the others at waypoints.
pub data Draft { latitude: Text = "", longitude: Text = "", legs: List<Leg> }
pub Draft is Json

// Why a draft can't be sailed yet.
pub data Complaint { text: Text }

pub fn Draft.new(posed: Problem) -> Draft {
  var blank = Draft { legs: [Leg { to: posed.goal.position }] }
  if posed.question is :passage(_) { _ = blank.add_waypoint(posed) }
  blank
}

// The pin is wherever the two fields say, so that they can't disagree.
pub fn Draft.pin(self) -> Point? {
  sheet.point_at(try read_decimal(@latitude), try read_decimal(@longitude))
}

pub fn Draft.put_pin(edit self, position: Vector) {
  point = Point.nearest(sheet.keep_on(position))
  @latitude = sheet.latitude_minutes(point).to_fixed(2)
  @longitude = sheet.longitude_minutes(point).to_fixed(2)
}

pub fn Draft.waypoints(self) -> List<Point> {
  claim result.size == @legs.size - 1 and every i, waypoint in result { waypoint == @legs[i].to }

  @legs[..@legs.size - 1].map(leg => leg.to)
}

pub fn Draft.has_room_for_waypoint(self) -> Bool { @legs.size < most_legs }

// Splits the longest leg, whose figures then no longer apply. Returns the new waypoint's index.
pub fn Draft.add_waypoint(edit self, posed: Problem) -> Int {
  lines = posed.legs(@waypoints()).map(leg => leg.line())
  var longest = 0
  for index, line in lines {
    if line.run().length() > lines[longest].run().length() { longest = index }
  }

  @legs[longest] = Leg { to: @legs[longest].to }
  @legs.insert(longest, Leg { to: Point.nearest(lines[longest].at(0.5)) })
  longest
}

pub fn Draft.remove_waypoint(edit self, index: Int) {
  _ = @legs.remove(index)
  @legs[index] = Leg { to: @legs[index].to }
}

// Puts back the waypoint at `index` if `other` has one more, or else takes it away. The legs that
// this changes get their figures from `other`, and every other figure and waypoint stays.
pub fn Draft.restore_waypoint(edit self, index: Int, other: [Leg]) {
  if other.size > @legs.size {
    @legs[index] = Leg { ..other[index + 1], to: @legs[index].to }
    @legs.insert(index, other[index])
  } else {
    _ = @legs.remove(index)
    @legs[index] = Leg { ..other[index], to: @legs[index].to }
  }
}

pub fn Draft.put_waypoint(edit self, index: Int, position: Vector) {
  require 0 <= index < @legs.size - 1

  @legs[index].to = Point.nearest(sheet.keep_on(position, inset: 200.0))
}

pub fn Draft.answer(self, posed: Problem) -> Answer {
  // What's handed in is what the learner plotted and typed.
  claim if succeeds and posed.asks_for_position() { result is :position(given) and @pin() == given }
  claim if succeeds and not posed.asks_for_position() {
    result is :plan(plotted, given)
      and plotted == @waypoints()
      and given.size == @legs.size
      and every i, leg in @legs { leg.states(given[i]) }
  }

  if posed.asks_for_position() { return :position(@position()) }

  waypoints = @waypoints()
  var orders = List<Order>()
  for index, path in posed.legs(waypoints) {
    name = if waypoints.is_empty() { "The helm" } else { "Leg {index + 1}" }
    if path.from.distance_to(path.to) < shortest_leg {
      fail Complaint { text: "{name} is under half a mile. Move a waypoint, or remove one." }
    }

    orders.push(@legs[index].order(name))
  }

  :plan(waypoints, orders)
}

pub fn Draft.complaint(self, posed: Problem) -> Text? {
  _ = @answer(posed) catch complaint { return complaint.text }
  none
}

fn Draft.position(self) -> Point {
  if read_decimal(@latitude) is none or read_decimal(@longitude) is none {
    fail Complaint {
      text: "Drag the pin to your position, or type both sets of minutes, such as 20.5.",
    }
  }

  @pin() else fail Complaint { text: "That position is off the chart." }
}

// The figures are whole numbers, taken just as they're typed, so 360 isn't wrapped or 12.5 rounded.
spec fn Leg.states(self, order: Order) -> Bool {
  typed = @heading.trim()
  (typed.strip_suffix("°") else typed).parse_digits(10) == order.heading
    and @minutes.trim().parse_digits(10) == order.minutes
}

fn Leg.order(self, name: Str) -> Order {
  claim if succeeds { @states(result) }

  heading = read_heading(@heading) else fail Complaint {
    text: "{name} needs a heading in whole degrees from 0 to 359. North is 000.",
  }

  minutes = Minutes.of(@minutes.trim().parse_digits(10) else 0)
    else fail Complaint { text: "{name} needs a time in whole minutes, from 1 to 999." }
  Order { heading, minutes }
}

fn read_heading(text: Str) -> Bearing? {
  typed = text.trim()
  Bearing.of(try (typed.strip_suffix("°") else typed).parse_digits(10))
}

fn read_decimal(text: Str) -> F64? { text.trim().replace(",", ".").to_float() }
