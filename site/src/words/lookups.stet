// The steps by which a figure is read from a table.
import ../rules/bearing { Bearing }
import ../rules/deviation { Card, Column, Reading }
import ../rules/tides { Almanac }
import ./briefing { Fact, fact }
import ./notation {
  bearing_text, correction_text, departure_text, heading_text, hour_text, knots_text, period_text,
  range_text, tenths_text, time_text,
}

// Each row that was used is given by its first cell.
pub data Lookup { steps: List<Fact>, rows: List<Text> }

pub fn in_streams(almanac: Almanac) -> Lookup {
  (leaves, hour, stream) = (almanac.leaves, hour_text(almanac.hour()), almanac.stream())
  in_ut = "{time_text(leaves.in_ut())} UT"
  var steps = List<Fact>()
  if leaves.is_summer_time {
    steps.push(fact("{departure_text(leaves)}, less an hour", in_ut))
  }

  steps.push(
    fact(
      "{in_ut}, from HW at {time_text(almanac.high_water)}",
      interval_text(almanac.minutes_after_high_water()),
    )
  )

  steps.push(fact("Tidal hour, {period_text(almanac)}", hour))
  steps.append(rate_steps(almanac))
  steps.push(fact("Stream", "{bearing_text(stream.set)}T, {knots_text(stream.rate)}"))
  Lookup { steps, rows: [hour] }
}

fn interval_text(minutes: Int) -> Text {
  if minutes == 0 { return "at high water" }
  "{minutes.abs() / 60} h {minutes.abs() % 60} min {if minutes < 0 { "before" } else { "after" }}"
}

fn rate_steps(almanac: Almanac) -> List<Fact> {
  (diamond, row) = (almanac.diamond, almanac.diamond.row(almanac.hour()))
  (neaps, springs) = (tenths_text(row.neaps), tenths_text(row.springs))
  rates = fact("Rates at {hour_text(almanac.hour())}", "springs {springs}, neaps {neaps}")
  range = "Range {range_text(almanac.range)}"
  if almanac.range == diamond.neap_range { return [rates, fact(range, "at neaps")] }
  if almanac.range == diamond.spring_range { return [rates, fact(range, "at springs")] }

  (above_neaps, span) =
    (almanac.range - diamond.neap_range, diamond.spring_range - diamond.neap_range)
  share = "{tenths_text(above_neaps)} ÷ {tenths_text(span)}"
  [
    rates,
    fact(
      "{range}, from {tenths_text(diamond.neap_range)} to {tenths_text(diamond.spring_range)}",
      "{share} of the way",
    ),
    fact("{neaps} + ({springs} − {neaps}) × {share}, rounded", knots_text(almanac.stream().rate)),
  ]
}

pub fn in_card(card: Card, column: Column, heading: Bearing) -> Lookup {
  reading = card.read(column, heading)
  used: List<deviation.Row> = if reading.past == 0 {
    [reading.from]
  } else {
    [reading.from, reading.to]
  }

  var steps = used.map(row => {
    fact("Card at {heading_text(column, row.heading(column))}", correction_text(row.deviation))
  })

  if reading.past > 0 {
    share = "{reading.past} ÷ {reading.span} of the way"
    steps.push(fact("{heading_text(column, heading)} is {share}", unrounded_text(reading)))
  }

  Lookup { steps, rows: used.map(row => heading_text(:compass, row.compass)) }
}

// With one decimal, 5.48° would look like a half that had been rounded the wrong way.
fn unrounded_text(reading: Reading) -> Text {
  change = F64((reading.to.deviation - reading.from.deviation) * reading.past) / F64(reading.span)
  east = F64(reading.from.deviation) + change
  if east == 0.0 {
    "0°"
  } else {
    "{east.abs().to_fixed(2)}°{if east < 0.0 { "W" } else { "E" }}"
  }
}
