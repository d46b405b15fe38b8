// The classic mistakes, and the answer that comes of making each one.
import ../chart/sheet
import ./bearing { Bearing, Correction }
import ./deviation { Deviation }
import ./geometry { Point, Segment }
import ./navigation { CompassError, Conditions, Course, Order, Stream, Wind, laid_off }
import ./problem { Answer, Problem, Question, Sight }
import ./tides { Almanac }
import ./vector { Vector, mile }

part proofs/beliefs

pub table Slip        | title: Str {
  variation_backward  | "Variation applied backward"
  variation_forgotten | "Variation left out"
  deviation_backward  | "Deviation applied backward"
  deviation_forgotten | "Deviation left out"
  both_backward       | "Both compass corrections applied backward"
  deviation_on_sights | "Deviation applied to a hand compass"
  tide_reversed       | "Tidal stream reversed"
  tide_forgotten      | "Tidal stream left out"
  whole_hour_of_tide  | "Exactly one hour of tide allowed"
  tide_joined_to_goal | "Tide vector joined to the destination"
  timed_by_boat_speed | "Time taken from speed through the water"
  leeway_backward     | "Leeway applied backward"
  leeway_forgotten    | "Leeway left out"
  reciprocal          | "Reciprocal bearing used"
  longitude_scale     | "Distance taken from the longitude scale"
  hour_too_early      | "Tidal hour one too early"
  hour_too_late       | "Tidal hour one too late"
  hour_mirrored       | "Before and after high water confused"
  spring_rate         | "Spring rate used"
  neap_rate           | "Neap rate used"
}

// A slip is made throughout, unless it's on just one leg of a passage.
pub data Mistake { slip: Slip, only_leg: Int? = none }

// What's left of a mile when it's taken from the longitude scale.
const short_mile = sheet.longitude_minute / mile

// Whether a problem's working has the step that this slip gets wrong.
pub fn Slip.is_possible(self, posed: Problem) -> Bool {
  // No slip is passed over that the problem has a figure for.
  claim if arises_in(self, posed.question) { result == has_figure_for(self, posed.conditions) }

  has_deviation = posed.conditions.deviation != :fixed(0)
  has_tide = posed.conditions.stream().rate > 0
  match self {
    :variation_backward | :variation_forgotten => posed.conditions.variation != 0
    :deviation_backward | :deviation_forgotten | :both_backward =>
      has_deviation and posed.question is not :fix(_)
    :deviation_on_sights =>
      one_figure(posed.conditions.deviation) != 0 and posed.question is :fix(_)
    :tide_reversed | :tide_forgotten => has_tide
    :whole_hour_of_tide => has_tide and posed.question is :estimate(_)
    :tide_joined_to_goal | :timed_by_boat_speed => has_tide and not posed.asks_for_position()
    :leeway_backward | :leeway_forgotten => posed.conditions.wind.leeway > 0
    :reciprocal | :longitude_scale => posed.question is not :fix(_)
    :hour_too_early | :hour_too_late | :hour_mirrored | :spring_rate | :neap_rate =>
      posed.conditions.tide is :by_table(almanac) and misread(almanac, self) != almanac.stream()
  }
}

spec fn arises_in(slip: Slip, question: Question) -> Bool {
  match question {
    :fix(_) => slip is :variation_backward | :variation_forgotten | :deviation_on_sights
    :estimate(_) => slip is not :deviation_on_sights | :tide_joined_to_goal | :timed_by_boat_speed
    :steer | :passage(_) => slip is not :deviation_on_sights | :whole_hour_of_tide
  }
}

spec fn has_figure_for(slip: Slip, given: Conditions) -> Bool {
  match slip {
    :variation_backward | :variation_forgotten => given.variation != 0
    :deviation_backward | :deviation_forgotten | :both_backward => given.deviation is not :fixed(0)
    :deviation_on_sights => given.deviation is :fixed(degrees) and degrees != 0
    :tide_reversed | :tide_forgotten | :whole_hour_of_tide => given.stream().rate != 0
    :tide_joined_to_goal | :timed_by_boat_speed => given.stream().rate != 0
    :leeway_backward | :leeway_forgotten => given.wind.leeway > 0
    :reciprocal | :longitude_scale => true
    :hour_too_early | :hour_too_late | :hour_mirrored | :spring_rate | :neap_rate =>
      looked_up(given, slip) != given.stream()
  }
}

// The answer of a navigator who goes by these waypoints, and makes this mistake and no other.
// With no mistake, it's the right answer.
pub fn worked_answer(posed: Problem, waypoints: [Point], mistake: Mistake?) -> Answer {
  claim if posed.question is :fix(sights) {
    result is :position(point) and is_fix(point, posed.conditions, sights, mistake?.slip)
  }

  claim if posed.question is :estimate(run) {
    result is :position(point)
      and geometry.is_rounded_from(
        point,
        posed.start.vector() + estimated_run(posed.conditions, run, mistake?.slip),
      )
  }

  // A plan keeps the waypoints, and has an order for each leg. A slip on one leg spares the others.
  claim if posed.question is :steer | :passage(_) {
    result is :plan(kept, orders)
      and kept == waypoints
      and orders.size == waypoints.size + 1
      and every i, leg in posed.legs(waypoints) {
        is_order_for(orders[i], posed.conditions, leg, slip_on_leg(mistake, i))
      }
  }

  (conditions, slip) = (posed.conditions, mistake?.slip)
  match posed.question {
    :fix(sights) => :position(problem.fix_from(sights, sight_correction(conditions, slip)))
    :estimate(run) => :position(posed.start.moved(reckoned_run(conditions, run, slip)))
    :steer | :passage(_) => {
      legs = posed.legs(waypoints)
      orders = List.filled_by(legs.size, i => {
        is_affected = (mistake?.only_leg else i) == i
        leg_order(conditions, legs[i], if is_affected { slip } else { none })
      })

      :plan(waypoints, orders)
    }
  }
}

// Most slips come to the same as faultless working from the wrong figures. Deviation can't be
// turned backward here, since the card has to be read first.
fn as_believed(real: Conditions, slip: Slip?) -> Conditions {
  var believed = real
  made = slip else return real
  match made {
    :variation_backward | :both_backward => believed.variation = -real.variation
    :variation_forgotten => believed.variation = 0
    :deviation_forgotten => believed.deviation = :fixed(0)
    :tide_reversed =>
      believed.tide = :given(Stream { ..real.stream(), set: bearing.reciprocal(real.stream().set) })
    :tide_forgotten => believed.tide = tides.slack
    :leeway_backward => believed.wind.leeway = -real.wind.leeway
    :leeway_forgotten => believed.wind = Wind {}
    :hour_too_early | :hour_too_late | :hour_mirrored | :spring_rate | :neap_rate => if real.tide
        is :by_table(almanac) {
      believed.tide = :given(misread(almanac, made))
    }
    else => {}
  }

  believed
}

fn misread(almanac: Almanac, made: Slip) -> Stream {
  (diamond, hour, range) = (almanac.diamond, almanac.hour(), almanac.range)
  match made {
    :hour_too_early => diamond.stream(hour - 1, range)
    :hour_too_late => diamond.stream(hour + 1, range)
    :hour_mirrored => diamond.stream(-hour, range)
    :spring_rate => diamond.stream(hour, diamond.spring_range)
    :neap_rate => diamond.stream(hour, diamond.neap_range)
    else => almanac.stream()
  }
}

fn as_believed_on(compass: Bearing, real: Conditions, slip: Slip?) -> Conditions {
  var believed = as_believed(real, slip)
  if slip is some(:deviation_backward | :both_backward) {
    believed.deviation = :fixed(-real.deviation.on(:compass, compass))
  }

  believed
}

fn sight_correction(real: Conditions, slip: Slip?) -> Correction {
  misapplied = if slip == :deviation_on_sights { one_figure(real.deviation) } else { 0 }
  as_believed(real, slip).variation + misapplied
}

// A fix has no heading to enter a card by, so it's never given one.
fn one_figure(given: Deviation) -> CompassError {
  if given is :fixed(degrees) { degrees } else { 0 }
}

fn reckoned_run(real: Conditions, run: Order, slip: Slip?) -> Vector {
  claim identical(result, estimated_run(real, run, slip))

  believed = as_believed_on(run.heading, real, slip)
  proof if slip is some(made) {
    believed_water_track(real, made, run.heading)
    believed_stream(real, made)
  }

  prove believed.speed == real.speed and believed.stream() == as_believed(real, slip).stream()
  (through_water, tide) = (believed.through_water(run), believed.stream().drift(run.minutes))
  match slip {
    some(:whole_hour_of_tide) => through_water + believed.stream().drift(60)
    some(:reciprocal) => tide - through_water
    some(:longitude_scale) => (through_water + tide) * short_mile
    else => through_water + tide
  }
}

fn leg_order(real: Conditions, leg: Segment, slip: Slip?) -> Order {
  claim is_order_for(result, real, leg, slip)

  believed = as_believed(real, slip)
  still_water = Conditions { ..believed, tide: tides.slack }
  run = leg.line().run()
  course = believed.course(run)
  proof if slip is some(made) {
    believed_heading(real, made, course.headings.water_track)
    believed_stream(real, made)
  }

  proof reciprocal_heading(real, course.headings.water_track)
  match slip {
    some(:deviation_backward | :both_backward) => {
      magnetic = course.headings.magnetic
      Order {
        ..course.order,
        heading: bearing.to_compass(magnetic, -real.deviation.on(:magnetic, magnetic)),
      }
    }
    some(:tide_joined_to_goal) => still_water.course(run - believed.stream().drift(60)).order
    some(:timed_by_boat_speed) => Order {
      ..course.order,
      minutes: still_water.course(run).order.minutes,
    }
    some(:reciprocal) => {
      headings = believed.headings_for(bearing.reciprocal(course.headings.water_track))
      Order { ..course.order, heading: headings.compass }
    }
    some(:longitude_scale) => believed.course(run / short_mile).order
    else => course.order
  }
}

// The rest of this file says what each slip does to an answer, and what's right when there's none.
spec fn slip_on_leg(mistake: Mistake?, leg: Int) -> Slip? {
  made = mistake else return none
  if made.only_leg is some(only) and only != leg { none } else { made.slip }
}

spec fn is_fix(point: Point, real: Conditions, sights: [Sight; 3], slip: Slip?) -> Bool {
  correction = match slip {
    some(:variation_backward | :both_backward) => -real.variation
    some(:variation_forgotten) => 0
    some(:deviation_on_sights) if real.deviation is :fixed(degrees) => real.variation + degrees
    else => real.variation
  }

  point == problem.fix_from(sights, correction)
}

// With no slip, this is the run that the boat really makes.
spec fn estimated_run(real: Conditions, run: Order, slip: Slip?) -> Vector {
  made = slip else return navigation.reckoned(run, real)
  through_water = laid_off(mistaken_water_track(real, made, run.heading), real.speed, run.minutes)
  Stream { set, rate } = looked_up(real, made)
  tide = laid_off(set, rate, run.minutes)
  match made {
    :tide_reversed => through_water + laid_off((set + 180) % 360, rate, run.minutes)
    :tide_forgotten => through_water + laid_off(0, 0, run.minutes)
    :whole_hour_of_tide => through_water + laid_off(set, rate, 60)
    :reciprocal => tide - through_water
    :longitude_scale => (through_water + tide) * 0.625
    else => through_water + tide
  }
}

// The stream that's taken from the table, which only a slip in the lookup changes.
spec fn looked_up(real: Conditions, made: Slip) -> Stream {
  :by_table(almanac) = real.tide else return real.stream()
  (hour, row) = (almanac.hour(), almanac.diamond.rows[6 + almanac.hour()])
  match made {
    :hour_too_early => almanac.diamond.stream(hour - 1, almanac.range)
    :hour_too_late => almanac.diamond.stream(hour + 1, almanac.range)
    :hour_mirrored => almanac.diamond.stream(-hour, almanac.range)
    :spring_rate => Stream { set: row.set, rate: row.springs }
    :neap_rate => Stream { set: row.set, rate: row.neaps }
    else => real.stream()
  }
}

spec fn mistaken_water_track(real: Conditions, made: Slip, compass: Bearing) -> Bearing {
  heading = (real.true_heading(compass) - compass_error(real, made, compass)).floor_mod(360)
  (heading + real.wind.push(heading) - leeway_error(real, made, heading)).floor_mod(360)
}

spec fn is_order_for(order: Order, real: Conditions, leg: Segment, slip: Slip?) -> Bool {
  run = leg.from.run_to(leg.to)
  right = real.course(run)
  made = slip else return order == right.order
  slack = Conditions { ..real, tide: :given(Stream {}) }
  reversed = Stream { ..real.stream(), set: (real.stream().set + 180) % 360 }
  (ahead, astern) = (right.headings.water_track, (right.headings.water_track + 180) % 360)
  match made {
    :tide_reversed => order == Conditions { ..real, tide: :given(reversed) }.course(run).order
    :tide_forgotten => order == slack.course(run).order
    :hour_too_early | :hour_too_late | :hour_mirrored | :spring_rate | :neap_rate =>
      order == Conditions { ..real, tide: :given(looked_up(real, made)) }.course(run).order
    :tide_joined_to_goal => order == slack.course(run - real.stream().drift(60)).order
    :timed_by_boat_speed => order
      == Order { ..right.order, minutes: slack.course(run).order.minutes }
    :longitude_scale => order == real.course(run / 0.625).order
    :reciprocal =>
      is_turned_by(order, right, real, made, 180 + real.wind.push(ahead) - real.wind.push(astern))
    else => is_turned_by(
      order,
      right,
      real,
      made,
      variation_error(real, made) + leeway_error(real, made, ahead),
    )
  }
}

// The magnetic heading is turned, and the deviation is read at the heading that this reaches.
spec fn is_turned_by(
  order: Order,
  right: Course,
  real: Conditions,
  made: Slip,
  degrees: Int,
) -> Bool {
  magnetic = (right.headings.magnetic + degrees).floor_mod(360)
  order.minutes == right.order.minutes and order.heading == compass_for(real, made, magnetic)
}

spec fn compass_for(real: Conditions, made: Slip, magnetic: Bearing) -> Int {
  opaque

  east = real.deviation.on(:magnetic, magnetic)
  (magnetic - east + deviation_error(east, made)).floor_mod(360)
}

// How much of the compass's easterly error the slip leaves uncorrected.
spec fn compass_error(real: Conditions, made: Slip, compass: Bearing) -> Int {
  variation_error(real, made) + deviation_error(real.deviation.on(:compass, compass), made)
}

spec fn variation_error(real: Conditions, made: Slip) -> Int {
  match made {
    :variation_forgotten => real.variation
    :variation_backward | :both_backward => 2 * real.variation
    else => 0
  }
}

spec fn deviation_error(east: Int, made: Slip) -> Int {
  match made {
    :deviation_forgotten => east
    :deviation_backward | :both_backward => 2 * east
    else => 0
  }
}

spec fn leeway_error(real: Conditions, made: Slip, heading: Bearing) -> Int {
  match made {
    :leeway_forgotten => real.wind.push(heading)
    :leeway_backward => 2 * real.wind.push(heading)
    else => 0
  }
}
