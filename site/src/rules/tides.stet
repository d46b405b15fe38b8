// How the tidal stream is looked up in a chart's table.
import ./bearing { Bearing }
import ./navigation { Stream, StreamRate }

// This counts from high water, so HW−2 is -2.
pub type TidalHour = Int where -6 <= it <= 6

// In minutes since midnight.
pub type TimeOfDay = Int where 0 <= it < 24 * 60

// The height from low water to high, in tenths of a metre.
pub type TidalRange = Size

pub data Row { set: Bearing, springs: StreamRate, neaps: StreamRate }

// The streams from HW−6 to HW+6, and the mean ranges that their two rates are for.
pub data Diamond { rows: [Row; 13], spring_range: TidalRange, neap_range: TidalRange }
  where neap_range < spring_range

pub fn Diamond.row(self, hour: TidalHour) -> Row { @rows[hour + 6] }

// The rate is to the nearest tenth of a knot, and a half goes up.
pub fn Diamond.stream(self, hour: TidalHour, range: TidalRange) -> Stream {
  require @neap_range <= range <= @spring_range
  claim is_read_from(result, self, hour, range)

  // Rounding never gives a stream that's stronger or weaker than both of the row's.
  spec listed = @row(hour)
  claim min(listed.neaps, listed.springs) <= result.rate <= max(listed.neaps, listed.springs)

  (row, span) = (@row(hour), @spring_range - @neap_range)
  weighted = row.neaps * (@spring_range - range) + row.springs * (range - @neap_range)
  Stream { set: row.set, rate: (2 * weighted + span) / (2 * span) }
}

// The time by the navigator's own clock.
pub data Departure { clock: TimeOfDay, is_summer_time: Bool = false }

pub fn Departure.in_ut(self) -> Int {
  if @is_summer_time { @clock - 60 } else { @clock }
}

// A chart's table, and the day's figures that it's entered by. High water is in UT. The boat leaves
// on the same day, from HW−5 to HW+5, so there's a row on either side of hers.
pub data Almanac { diamond: Diamond, high_water: TimeOfDay, range: TidalRange, leaves: Departure }
  where diamond.neap_range <= range <= diamond.spring_range
    and leaves.in_ut() >= 0
    and -330 <= leaves.in_ut() - high_water < 330

// This is negative before high water.
pub fn Almanac.minutes_after_high_water(self) -> Int { @leaves.in_ut() - @high_water }

// The tidal hour in which the boat leaves.
pub fn Almanac.hour(self) -> TidalHour {
  claim -5 <= result <= 5
  claim every hour: TidalHour { (hour == result) == leaves_in(self, hour) }

  (@minutes_after_high_water() + 30).floor_div(60)
}

pub fn Almanac.stream(self) -> Stream {
  claim every hour: TidalHour {
    if leaves_in(self, hour) { is_read_from(result, @diamond, hour, @range) }
  }

  @diamond.stream(@hour(), @range)
}

// The stream is either given, or has to be looked up. Both ways, it holds for the whole problem.
pub type Tide = given(Stream) | by_table(Almanac)

pub const slack = Tide.given(Stream {})

// A tidal hour runs from 30 minutes before its time to 30 after. A boundary is in the later hour.
pub spec fn leaves_in(almanac: Almanac, hour: TidalHour) -> Bool {
  by_clock = almanac.high_water + 60 * hour + if almanac.leaves.is_summer_time { 60 } else { 0 }
  by_clock - 30 <= almanac.leaves.clock < by_clock + 30
}

// The rate is as far from neaps to springs as the range is, to within half a tenth.
pub spec fn is_read_from(stream: Stream, diamond: Diamond, hour: Int, range: Int) -> Bool {
  require -6 <= hour <= 6

  (row, span) = (diamond.rows[6 + hour], diamond.spring_range - diamond.neap_range)
  excess =
    (stream.rate - row.neaps) * span - (row.springs - row.neaps) * (range - diamond.neap_range)
  stream.set == row.set and -span < 2 * excess <= span
}
