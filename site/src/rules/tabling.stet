// Finishes one of Navigator's problems, by putting tables in place of the figures that were drawn.
import random { Rng }
import ../chart/chart { ChartNumber }
import ../chart/tables
import ./bearing
import ./deviation { Card }
import ./problem { Problem }
import ./tides { Almanac, Departure, Diamond, TidalRange }

type Season = neaps | springs | between

// A chart's tables, and what's settled about one problem's day before any draw. Fewer slips apply
// at neaps and at springs, so those days would be fair more often, and would crowd out the others.
pub type Tabling { card: Card, diamond: Diamond, season: Season, is_summer_time: Bool }

pub fn Tabling.new(edit rng: Rng, number: ChartNumber) -> Tabling {
  season: Season = match rng.below(8) {
    0 => :neaps
    1 => :springs
    else => :between
  }

  Tabling {
    card: tables.card(number),
    diamond: tables.diamond(number),
    season,
    is_summer_time: rng.chance(0.5),
  }
}

// This is none unless the stream sets across the way to the buoy, as it does at the other levels,
// and the boat is done before her tidal hour is over.
pub fn Tabling.apply(self, edit rng: Rng, take posed: Problem) -> Problem? {
  if posed.question is :fix(_) { return posed }
  posed.conditions.deviation = :by_card(@card)
  if posed.conditions.tide == tides.slack { return posed }

  // High water is late enough, and early enough, for HW−5 to HW+5 to be that day by either clock.
  high_water = rng.between(5 * 60 + 30, 17 * 60 + 29)
  hour_begins = high_water + 60 * rng.between(-5, 5) - 30 + if @is_summer_time { 60 } else { 0 }
  leaves = Departure { clock: hour_begins, is_summer_time: @is_summer_time }
  var almanac = Almanac { diamond: @diamond, high_water, range: @draw_range(edit rng), leaves }
  posed.conditions.tide = :by_table(almanac)

  to_buoy = posed.start.run_to(posed.goal.position).bearing()
  if not (35 <= bearing.gap(almanac.stream().set, to_buoy) <= 135) { return none }

  spare_minutes = 59 - minutes_to_fit(posed)
  if spare_minutes < 0 { return none }
  almanac.leaves.clock += rng.between(0, spare_minutes)
  posed.conditions.tide = :by_table(almanac)
  posed
}

// A range that's near to either mean would leave little to work out.
fn Tabling.draw_range(self, edit rng: Rng) -> TidalRange {
  (neaps, springs) = (@diamond.neap_range, @diamond.spring_range)
  margin = (springs - neaps) / 5
  match @season {
    :neaps => neaps
    :springs => springs
    :between => rng.between(neaps + margin, springs - margin)
  }
}

// A passage may run on into the next hour, since its route is the learner's to choose.
fn minutes_to_fit(posed: Problem) -> Int {
  match posed.question {
    :estimate(run) => run.minutes
    :steer => posed.conditions.course(posed.start.run_to(posed.goal.position)).order.minutes
    :fix(_) | :passage(_) => 0
  }
}
