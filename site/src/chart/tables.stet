// Invents a chart's deviation card and its table of tidal streams. They depend only on its number.
import ../rules/chance { spread }
import ../rules/deviation { Card }
import ../rules/navigation { CompassError }
import ../rules/tides { Diamond, Row }
import ../rules/vector { polar }
import ./chart { ChartNumber }

// As on a real boat, most of the deviation goes east and west once round the compass, a little goes
// twice, and a little is constant.
pub fn card(number: ChartNumber) -> Card {
  var rng = chance.generator(number, :deviation_card)
  (once, once_from) = (spread(edit rng, 5.0, 7.5), spread(edit rng, 0.0, 360.0))
  (twice, twice_from) = (spread(edit rng, 0.0, 1.0), spread(edit rng, 0.0, 180.0))
  constant = spread(edit rng, -1.0, 1.0)
  var deviations: [CompassError; 12] = [0; 12]
  for i in 0..deviations.size {
    compass = 30.0 * F64(i)
    deviations[i] = whole(
      constant + once * sine(compass - once_from) + twice * sine(2.0 * (compass - twice_from))
    )
  }

  Card { deviations }
}

// A tide comes round in about 12 hours and 25 minutes.
const degrees_an_hour = 29.0

// The stream floods one way and ebbs the other. It turns within two hours of high water, by
// swinging round while it's weak.
pub fn diamond(number: ChartNumber) -> Diamond {
  var rng = chance.generator(number, :tide_table)
  (ebb, strongest) = (spread(edit rng, 0.0, 360.0), spread(edit rng, 22.0, 25.0))
  (turning, weakest) =
    (ebb + if rng.chance(0.5) { 90.0 } else { -90.0 }, spread(edit rng, 6.0, 10.0))
  turns_at = spread(edit rng, -2.0, 2.0)
  (spring_range, neap_share) = (rng.between(40, 64), spread(edit rng, 0.45, 0.52))
  var rows = [Row { set: 0, springs: 0, neaps: 0 }; 13]
  for hour in -6..=6 {
    phase = degrees_an_hour * (F64(hour) - turns_at)
    flow = polar(ebb, strongest * sine(phase)) + polar(turning, weakest * sine(phase + 90.0))
    rows[6 + hour] = Row {
      set: flow.bearing(),
      springs: whole(flow.length()),
      neaps: whole(flow.length() * neap_share),
    }
  }

  Diamond { rows, spring_range, neap_range: whole(F64(spring_range) * neap_share) }
}

fn sine(degrees: F64) -> F64 { degrees.to_radians().sin() }
fn whole(figure: F64) -> Int { figure.round().to_int() else panic("a figure isn't finite") }
