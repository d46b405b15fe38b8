// Hand-made values that the tests of the rules share.
import ../chart/chart { Place }
import ./deviation { Card }
import ./geometry { Outline, Point }
import ./hazard { Hazard }
import ./navigation { Conditions, Order, Stream, Wind }
import ./problem { Answer, Problem, Sight }
import ./tides { Almanac, Departure, Diamond, Row }

// A square, 200 across, with its middle at this point.
pub fn rock(name: Str, x: Int, y: Int) -> Hazard {
  offsets = [(-100, -100), (100, -100), (100, 100), (-100, 100)]
  corners = offsets.map(((east, south)) => Point { x: x + east, y: y + south })
  Hazard { danger: :rocks, name, outline: Outline { corners } }
}

pub fn place(name: Str, x: Int, y: Int) -> Place {
  Place { name, symbol: :tower, position: Point { x, y } }
}

pub fn steer(heading: Int, minutes: Int) -> Answer { :plan([], [Order { heading, minutes }]) }

// The buoy is 3.6 miles due north. Tide, ground track and boat speed make a triangle of 2, 4.8 and
// 5.2 knots, so the water track is 337°, and the time 45 minutes. Leeway makes that 332°T,
// variation 342°M, and deviation 338°C.
pub const crossing = Problem {
  question: :steer,
  conditions: Conditions {
    speed: 52,
    variation: -10,
    deviation: :fixed(4),
    tide: :given(Stream { set: 90, rate: 20 }),
    wind: Wind { from: 270, leeway: 5 },
  },
  start: Point { x: 5000, y: 6000 },
  goal: place("North buoy", 5000, 2400),
}

pub const passage = Problem { ..crossing, question: :passage(Point { x: 4000, y: 4000 }) }

// 001°C is 355°T, which leeway brings to north. Half an hour is 2.6 miles, and 1 mile of tide.
pub const reckoning = Problem { ..crossing, question: :estimate(Order { heading: 1, minutes: 30 }) }

// The landmarks bear 000°, 090° and 225° true.
pub const fixing = Problem {
  ..crossing,
  question: :fix([
    Sight { landmark: place("A", 5000, 2000), magnetic: 10 },
    Sight { landmark: place("B", 9000, 6000), magnetic: 100 },
    Sight { landmark: place("C", 4000, 7000), magnetic: 235 },
  ]),
  conditions: Conditions { speed: 52, variation: -10, deviation: :fixed(4) },
}

pub const card = Card { deviations: [-2, 1, 4, 6, 6, 5, 2, -1, -4, -6, -6, -5] }

const diamond = Diamond {
  rows: [
    Row { set: 20, springs: 8, neaps: 4 },
    Row { set: 45, springs: 15, neaps: 8 },
    Row { set: 60, springs: 21, neaps: 11 },
    Row { set: 70, springs: 23, neaps: 12 },
    Row { set: 85, springs: 18, neaps: 9 },
    Row { set: 110, springs: 11, neaps: 6 },
    Row { set: 170, springs: 6, neaps: 3 },
    Row { set: 220, springs: 12, neaps: 6 },
    Row { set: 250, springs: 23, neaps: 12 },
    Row { set: 285, springs: 24, neaps: 12 },
    Row { set: 295, springs: 17, neaps: 9 },
    Row { set: 320, springs: 10, neaps: 5 },
    Row { set: 5, springs: 7, neaps: 4 },
  ],
  spring_range: 48,
  neap_range: 24,
}

// High water is at 1015 UT, and the boat leaves at 1245 summer time, which is in HW+2.
pub const almanac = Almanac {
  diamond,
  high_water: 10 * 60 + 15,
  range: 36,
  leaves: Departure { clock: 12 * 60 + 45, is_summer_time: true },
}

// The buoy is 4 miles due south. The right answer is 161°C for 45 minutes, by 153°T and 165°M.
pub const tabled_crossing = Problem {
  question: :steer,
  conditions: Conditions {
    speed: 50,
    variation: -12,
    deviation: :by_card(card),
    tide: :by_table(almanac),
    wind: Wind { from: 90, leeway: 7 },
  },
  start: Point { x: 6250, y: 3000 },
  goal: place("South buoy", 6250, 7000),
}

// Start is at 51°21.00′N 19°30.00′W.
pub const tabled_reckoning = Problem {
  ..tabled_crossing,
  question: :estimate(Order { heading: 135, minutes: 45 }),
  conditions: Conditions { ..tabled_crossing.conditions, wind: Wind { from: 45, leeway: 7 } },
}

// The route is 2 miles due south, and then 2.5 miles due west.
pub const tabled_passage = Problem {
  ..tabled_crossing,
  question: :passage(Point { x: 6250, y: 5000 }),
  conditions: Conditions { ..tabled_crossing.conditions, wind: Wind {} },
  goal: place("West buoy", 3750, 5000),
}
