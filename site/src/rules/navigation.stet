// How a boat moves through wind and tide, and the heading that takes her where she's bound.
import ./bearing { Bearing }
import ./geometry { Point, Segment }
import ./vector { Vector, mile, polar }

// Speeds are in tenths of a knot. A boat always outruns the tide, so every track has a heading.
pub type BoatSpeed = Int where 40 <= it <= 60
pub type StreamRate = Int where 0 <= it <= 25

// East is positive, and west is negative.
pub type CompassError = Int where -20 <= it <= 20
pub type Minutes = Int where 1 <= it <= 999

// A tidal stream is named for where it goes, and a wind for where it comes from.
pub data Stream { set: Bearing = 0, rate: StreamRate = 0 }
pub data Wind { from: Bearing = 0, leeway: Int = 0 }

pub data Conditions {
  speed: BoatSpeed,
  variation: CompassError = 0,
  deviation: CompassError = 0,
  stream: Stream = Stream {},
  wind: Wind = Wind {},
}

// What the navigator tells the helm: a heading by the boat's compass, and how long to hold it.
pub data Order { heading: Bearing, minutes: Minutes }

// What came of an order: the boat's path over the ground, and the true bearing of her bow.
pub data Stretch { path: Segment, heading: Bearing, minutes: Minutes }

// The stages from a line on the chart to the figure that the helm steers by.
pub data Headings {
  water_track: Bearing,
  true_heading: Bearing,
  magnetic: Bearing,
  compass: Bearing,
}

// A course to steer, with its working.
pub data Course { distance: F64, made_good_hourly: F64, headings: Headings, order: Order }

// The distance that's covered at a speed in tenths of a knot.
pub fn distance_run(speed: Int, minutes: Int) -> F64 { F64(speed * minutes) * mile / 600.0 }

pub fn knots_text(speed: Int) -> Text { "{speed / 10}.{speed % 10} kn" }

pub fn whole_minutes(minutes: F64) -> Minutes { minutes.round().to_int_clamped(1, 999) }

pub fn Stream.drift(self, minutes: Int) -> Vector { polar(F64(@set), distance_run(@rate, minutes)) }

// A wind on the port side pushes the boat to starboard, which is a positive turn.
pub fn Wind.push(self, heading: Bearing) -> Int {
  if bearing.turn(heading, @from) < 0 { @leeway } else { -@leeway }
}

pub fn Conditions.true_heading(self, compass: Bearing) -> Bearing {
  bearing.to_true(compass, @variation + @deviation)
}

pub fn Conditions.water_track(self, compass: Bearing) -> Bearing {
  heading = @true_heading(compass)
  bearing.wrap(heading + @wind.push(heading))
}

pub fn Conditions.through_water(self, order: Order) -> Vector {
  polar(F64(@water_track(order.heading)), distance_run(@speed, order.minutes))
}

pub fn Conditions.over_ground(self, order: Order) -> Vector {
  @through_water(order) + @stream.drift(order.minutes)
}

// The track has no gap in which a hazard could hide.
pub spec fn is_unbroken(track: [Stretch], start: Point) -> Bool {
  every i in 0..track.size {
    track[i].path.from == if i == 0 { start } else { track[i - 1].path.to }
  }
}

// Where the orders really take the boat.
pub fn Conditions.sail(self, start: Point, orders: [Order]) -> List<Stretch> {
  claim result.size == orders.size and is_unbroken(result, start)

  var track = List<Stretch>()
  for order in orders {
    from = track.last()?.path.to else start
    path = Segment { from, to: from.moved(@over_ground(order)) }
    track.push(Stretch { path, heading: @true_heading(order.heading), minutes: order.minutes })
  }

  track
}

// Solves the tidal triangle. The boat heads into the stream by just enough to cancel the part of
// it that sets across her track.
pub fn Conditions.course(self, run: Vector) -> Course {
  along = polar(run.degrees(), 1.0)
  (tide, speed) = (@stream.drift(60), distance_run(@speed, 60))
  offset = (-along.cross(tide) / speed).asin()
  made_good_hourly = speed * offset.cos() + along.dot(tide)

  headings = @headings_for(bearing.nearest(run.degrees() + offset.to_degrees()))
  minutes = whole_minutes(run.length() / made_good_hourly * 60.0)
  order = Order { heading: headings.compass, minutes }
  Course { distance: run.length(), made_good_hourly, headings, order }
}

pub fn Conditions.headings_for(self, water_track: Bearing) -> Headings {
  claim @true_heading(result.compass) == result.true_heading

  true_heading = bearing.wrap(water_track - @wind.push(water_track))
  magnetic = bearing.to_compass(true_heading, @variation)
  Headings {
    water_track,
    true_heading,
    magnetic,
    compass: bearing.to_compass(magnetic, @deviation),
  }
}
