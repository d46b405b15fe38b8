import ./samples { card }

const origin = Point { x: 0, y: 0 }
const north = Vector { y: -4800.0 }

// With a boat speed of 5.2 knots, this makes a triangle of 5, 12 and 13.
const cross_tide = Conditions { speed: 52, tide: :given(Stream { set: 90, rate: 20 }) }

test "the boat heads up into a cross tide, and is slowed by it" {
  course = cross_tide.course(north)
  expect course.order == Order { heading: 337, minutes: 60 }
}

test "a fair tide shortens the time, and a foul one lengthens it" {
  (set, minutes) = each((0, 40), (180, 90))
  conditions = Conditions { speed: 52, tide: :given(Stream { set, rate: 20 }) }
  expect conditions.course(north).order == Order { heading: 0, minutes }
}

test "leeway, variation and deviation are allowed for in turn, through north" {
  wind = Wind { from: 270, leeway: 5 }
  course = Conditions { speed: 48, variation: -9, deviation: :fixed(6), wind }.course(north)
  expect course.headings
    == Headings { water_track: 0, true_heading: 355, magnetic: 4, compass: 358 }
  expect course.order.heading == 358
}

test "each heading is sailed with its own deviation from the card" {
  conditions = Conditions { speed: 50, variation: -12, deviation: :by_card(card) }
  orders = [1, 45, 270].map(heading => Order { heading, minutes: 10 })
  expect conditions.sail(origin, orders).map(it => it.heading) == [347, 36, 252]
}

// 046°M has 2.4°E, which makes 044°C. That has 2.4°E too, but 047°M has 2.45°E, and 045°C has
// 2.5°E.
test "rounding on a card can leave a right heading 1° out" {
  conditions = Conditions { speed: 50, deviation: :by_card(card) }
  compass = [46, 47, 48].map(track => conditions.headings_for(track).compass)
  expect compass == [44, 45, 45]
  expect compass.map(it => conditions.true_heading(it)) == [46, 48, 48]
}

test "the wind pushes the boat away from itself" {
  wind = Wind { from: 10, leeway: 5 }
  expect wind.push(90) == 5 and wind.push(280) == -5
}

test "each order is sailed from the end of the last, with the tide under it" {
  conditions = Conditions { ..cross_tide, variation: -10 }
  orders = [Order { heading: 10, minutes: 30 }, Order { heading: 280, minutes: 15 }]
  track = conditions.sail(origin, orders)
  expect track.map(it => it.path.to) == [Point { x: 1000, y: -2600 }, Point { x: 200, y: -2600 }]
  expect track.map(it => it.heading) == [0, 270]
}

test "sailing a worked course arrives, to within its rounding" (
  speed: BoatSpeed,
  stream: Stream,
  variation: CompassError,
  east: CompassError,
  track: Bearing,
) {
  wind = Wind { from: bearing.wrap(track + each(-90, 90)), leeway: 8 }
  conditions = Conditions { speed, variation, deviation: :fixed(east), tide: :given(stream), wind }
  run = polar(F64(track), 4.0 * mile)
  expect conditions.over_ground(conditions.course(run).order).distance_to(run) < 0.1 * mile
}

// The claims take `polar` on trust, so this has trigonometry of its own.
test "a stretch ends where a minute-by-minute reckoning does" (
  speed: BoatSpeed,
  stream: Stream,
  variation: CompassError,
  east: CompassError,
  leeway: Leeway,
  order: Order,
) {
  bow = order.heading + variation + east
  (wind_off_bow, slide) = each((-100, leeway), (60, -leeway))
  wind = Wind { from: bearing.wrap(bow + wind_off_bow), leeway }
  var miles_east = 0.0, miles_north = 0.0
  for _ in 0..order.minutes {
    for (degrees, knots) in [
      (F64(bow + slide), F64(speed) / 10.0),
      (F64(stream.set), F64(stream.rate) / 10.0),
    ] {
      miles_east += degrees.to_radians().sin() * knots / 60.0
      miles_north += degrees.to_radians().cos() * knots / 60.0
    }
  }

  end = Conditions { speed, variation, deviation: :fixed(east), tide: :given(stream), wind }.sail(
    origin,
    [order],
  )[0].path.to
  expect F64(end.x).is_near(1000.0 * miles_east, 0.501)
  expect F64(end.y).is_near(-1000.0 * miles_north, 0.501)
}

type LegLength = Int where 500 <= it <= 15_000

test "the tidal triangle agrees with a search for the heading that stays on the track" (
  speed: BoatSpeed,
  stream: Stream,
  track: Bearing,
  length: LegLength,
) {
  (along, tide) = (polar(F64(track), 1.0), polar(F64(stream.set), F64(stream.rate) / 10.0))
  var port = F64(track - 90), starboard = F64(track + 90)
  for _ in 0..40 {
    tried = (port + starboard) / 2.0
    if along.cross(polar(tried, F64(speed) / 10.0) + tide) > 0.0 {
      starboard = tried
    } else {
      port = tried
    }
  }

  knots = (polar(port, F64(speed) / 10.0) + tide).length()
  order = Conditions { speed, tide: :given(stream) }.course(along * F64(length)).order
  expect F64(track + bearing.turn(track, order.heading)).is_near(port, 0.501)
  expect F64(order.minutes).is_near(60.0 * F64(length) / 1000.0 / knots, 0.501)
}
