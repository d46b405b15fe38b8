// How a navigator writes bearings, positions, measures and times.
import ../chart/sheet
import ../rules/bearing { Bearing, Correction }
import ../rules/deviation { Column }
import ../rules/geometry { Point }
import ../rules/tides { Almanac, Departure, TidalHour, TidalRange }
import ../rules/vector { mile }

// Navigators always write three figures, as in "007°".
pub fn bearing_text(bearing: Bearing) -> Text {
  claim result == "{bearing / 100}{bearing / 10 % 10}{bearing % 10}°"

  "{bearing.zero_pad(3)}°"
}

pub fn correction_text(correction: Correction) -> Text {
  if correction == 0 { return "0°" }
  "{correction.abs()}°{if correction < 0 { "W" } else { "E" }}"
}

// A heading in one column of the deviation card.
pub fn heading_text(column: Column, heading: Bearing) -> Text {
  "{bearing_text(heading)}{if column == :compass { "C" } else { "M" }}"
}

pub fn position_text(point: Point) -> Text {
  north = "{sheet.degrees_north}°{sheet.latitude_minutes(point).to_fixed(2)}′N"
  "{north} {sheet.degrees_west}°{sheet.longitude_minutes(point).to_fixed(2)}′W"
}

pub fn miles_text(length: F64) -> Text { "{(length / mile).to_fixed(2)} M" }
pub fn tenths_text(tenths: Int) -> Text { "{tenths / 10}.{tenths % 10}" }
pub fn knots_text(speed: Int) -> Text { "{tenths_text(speed)} kn" }
pub fn range_text(range: TidalRange) -> Text { "{tenths_text(range)} m" }

// Navigators write four figures, as in "0945".
pub fn time_text(time: Int) -> Text {
  minutes = time.floor_mod(24 * 60)
  "{(minutes / 60).zero_pad(2)}{(minutes % 60).zero_pad(2)}"
}

pub fn departure_text(leaves: Departure) -> Text {
  "{time_text(leaves.clock)} {if leaves.is_summer_time { "summer time" } else { "UT" }}"
}

pub fn hour_text(hour: TidalHour) -> Text {
  if hour == 0 { "HW" } else { "HW{if hour < 0 { "−" } else { "+" }}{hour.abs()}" }
}

// The first and last minutes of the tidal hour in which the boat leaves.
pub fn period_text(almanac: Almanac) -> Text {
  middle = almanac.high_water + 60 * almanac.hour()
  "{time_text(middle - 30)} to {time_text(middle + 29)} UT"
}
