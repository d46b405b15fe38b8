// How a boat moves through wind and tide, and the heading that takes her where she's bound.
import ./bearing { Bearing }
import ./deviation { Deviation }
import ./geometry { Point, Segment }
import ./tides { TidalHour, Tide }
import ./vector { Vector, mile, polar }

// Speeds are in tenths of a knot. A boat always outruns the tide, so every track has a heading.
pub type BoatSpeed = Int where 40 <= it <= 60
pub type StreamRate = Int where 0 <= it <= 25

// East is positive, and west is negative.
pub type CompassError = Int where -20 <= it <= 20
pub type Minutes = Int where 1 <= it <= 999

// This is in degrees. It's only negative for a navigator who applies it backward.
pub type Leeway = Int where -90 <= it <= 90

// A tidal stream is named for where it goes, and a wind for where it comes from.
pub data Stream { set: Bearing = 0, rate: StreamRate = 0 }
pub data Wind { from: Bearing = 0, leeway: Leeway = 0 }

pub data Conditions {
  speed: BoatSpeed,
  variation: CompassError = 0,
  deviation: Deviation = :fixed(0),
  tide: Tide = tides.slack,
  wind: Wind = Wind {},
}

pub fn Conditions.stream(self) -> Stream {
  claim if @tide is :given(stream) { result == stream }
  claim if @tide is :by_table(almanac) {
    every hour: TidalHour {
      if tides.leaves_in(almanac, hour) {
        tides.is_read_from(result, almanac.diamond, hour, almanac.range)
      }
    }
  }

  match @tide {
    :given(stream) => stream
    :by_table(almanac) => almanac.stream()
  }
}

// What the navigator tells the helm: a heading by the boat's compass, and how long to hold it.
pub data Order { heading: Bearing, minutes: Minutes }

// What came of an order: the boat's path over the ground, and the true bearing of her bow.
pub data Stretch { path: Segment, heading: Bearing, minutes: Minutes }

// The stages from a line on the chart to the figure that the helm steers by.
pub data Headings {
  water_track: Bearing,
  true_heading: Bearing,
  magnetic: Bearing,
  compass: Bearing,
}

// A course to steer, with its working.
pub data Course { distance: F64, made_good_hourly: F64, headings: Headings, order: Order }

// The distance that's covered at a speed in tenths of a knot.
pub fn distance_run(speed: Int, minutes: Int) -> F64 { F64(speed * minutes) * mile / 600.0 }

pub fn whole_minutes(minutes: F64) -> Minutes { minutes.round().to_int_clamped(1, 999) }

pub fn Stream.drift(self, minutes: Int) -> Vector { polar(F64(@set), distance_run(@rate, minutes)) }

// A wind on the port side pushes the boat to starboard, which is a positive turn.
pub fn Wind.push(self, heading: Bearing) -> Int {
  claim result == if (@from - heading).floor_mod(360) > 180 { @leeway } else { -@leeway }

  if bearing.turn(heading, @from) < 0 { @leeway } else { -@leeway }
}

// The boat has the deviation of the compass heading that she's steering, right or wrong.
pub fn Conditions.true_heading(self, compass: Bearing) -> Bearing {
  claim result == (compass + @variation + @deviation.on(:compass, compass)).floor_mod(360)

  bearing.to_true(compass, @variation + @deviation.on(:compass, compass))
}

pub fn Conditions.water_track(self, compass: Bearing) -> Bearing {
  spec error = @variation + @deviation.on(:compass, compass)
  claim result == (compass + error + @wind.push(@true_heading(compass))).floor_mod(360)

  heading = @true_heading(compass)
  bearing.wrap(heading + @wind.push(heading))
}

pub fn Conditions.through_water(self, order: Order) -> Vector {
  polar(F64(@water_track(order.heading)), distance_run(@speed, order.minutes))
}

pub fn Conditions.over_ground(self, order: Order) -> Vector {
  @through_water(order) + @stream().drift(order.minutes)
}

// The track has no gap in which a hazard could hide.
pub spec fn is_unbroken(track: [Stretch], start: Point) -> Bool {
  every i in 0..track.size {
    track[i].path.from == if i == 0 { start } else { track[i - 1].path.to }
  }
}

// The boat holds the heading for the time that was ordered. She moves by her run along the water
// track, and by the tide's drift in that time.
pub spec fn obeys(stretch: Stretch, order: Order, given: Conditions) -> Bool {
  error = given.variation + given.deviation.on(:compass, order.heading)
  stretch.minutes == order.minutes
    and stretch.heading == (order.heading + error).floor_mod(360)
    and geometry.is_rounded_from(
      stretch.path.to,
      stretch.path.from.vector() + reckoned(order, given),
    )
}

pub spec fn reckoned(order: Order, given: Conditions) -> Vector {
  laid_off(given.water_track(order.heading), given.speed, order.minutes)
    + laid_off(given.stream().set, given.stream().rate, order.minutes)
}

// A tenth of a knot takes 600 minutes to cover a mile.
pub spec fn laid_off(toward: Bearing, tenths_of_a_knot: Int, minutes: Minutes) -> Vector {
  require 0 <= tenths_of_a_knot <= 100

  polar(F64(toward), F64(tenths_of_a_knot * minutes) * 1000.0 / 600.0)
}

// Where the orders really take the boat.
pub fn Conditions.sail(self, start: Point, orders: [Order]) -> List<Stretch> {
  claim result.size == orders.size and is_unbroken(result, start)
  claim every i, order in orders { obeys(result[i], order, self) }

  var track = List<Stretch>()
  for order in orders { track.push(@obey(track.last()?.path.to else start, order)) }

  track
}

fn Conditions.obey(self, from: Point, order: Order) -> Stretch {
  claim result.path.from == from and obeys(result, order, self)

  path = Segment { from, to: from.moved(@over_ground(order)) }
  Stretch { path, heading: @true_heading(order.heading), minutes: order.minutes }
}

pub fn Conditions.course(self, run: Vector) -> Course {
  // The wind and the compass change only the heading, and not the water track or the time.
  spec solved = tidal_triangle(@speed, @stream(), run)
  claim result.headings == @headings_for(solved.water_track)
  claim result.order == Order { heading: result.headings.compass, minutes: solved.minutes }

  Triangle { water_track, made_good_hourly, minutes } = tidal_triangle(@speed, @stream(), run)
  headings = @headings_for(water_track)
  order = Order { heading: headings.compass, minutes }
  Course { distance: run.length(), made_good_hourly, headings, order }
}

data Triangle { water_track: Bearing, made_good_hourly: F64, minutes: Minutes }

// The boat heads into the stream by just enough to cancel the part of it that sets across her
// track.
fn tidal_triangle(boat_speed: BoatSpeed, stream: Stream, run: Vector) -> Triangle {
  along = polar(run.degrees(), 1.0)
  (tide, speed) = (stream.drift(60), distance_run(boat_speed, 60))
  offset = (-along.cross(tide) / speed).asin()
  made_good_hourly = speed * offset.cos() + along.dot(tide)
  Triangle {
    water_track: bearing.nearest(run.degrees() + offset.to_degrees()),
    made_good_hourly,
    minutes: whole_minutes(run.length() / made_good_hourly * 60.0),
  }
}

pub fn Conditions.headings_for(self, water_track: Bearing) -> Headings {
  claim result.water_track == water_track
  claim result.magnetic == (water_track - @wind.push(water_track) - @variation).floor_mod(360)
  claim result.compass
    == (result.magnetic - @deviation.on(:magnetic, result.magnetic)).floor_mod(360)

  // The boat heads as she's meant to, though rounding on a card may leave her 1° out.
  spec is_exact = @true_heading(result.compass) == result.true_heading
  claim if @deviation is :fixed(_) { is_exact }
  claim bearing.gap(@true_heading(result.compass), result.true_heading) <= 1

  // Heading that way makes good the water track, unless the wind is all but dead ahead.
  claim if is_exact
      and (0 <= @wind.leeway < bearing.gap(water_track, @wind.from) or @wind.leeway == 0) {
    @water_track(result.compass) == water_track
  }

  true_heading = bearing.wrap(water_track - @wind.push(water_track))
  magnetic = bearing.to_compass(true_heading, @variation)
  allowed = @deviation.on(:magnetic, magnetic)
  compass = bearing.to_compass(magnetic, allowed)
  proof if @deviation is :by_card(card) {
    deviation.reads_back(card, magnetic, allowed, @deviation.on(:compass, compass))
  }

  Headings { water_track, true_heading, magnetic, compass }
}
