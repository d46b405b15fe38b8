// The tide table and the deviation card, as they're printed.
import ../rules/deviation { Card }
import ../rules/problem { Problem }
import ../rules/tides { Diamond }
import ./notation {
  bearing_text, correction_text, heading_text, hour_text, range_text, tenths_text,
}

// A row goes by its first cell, such as "HW+2" or "030°C".
pub data Listing { key title: Text, note: Text, columns: List<Text>, rows: List<List<Text>> }

pub fn listings(posed: Problem) -> List<Listing> {
  var listed = List<Listing>()
  if posed.conditions.tide is :by_table(almanac) { listed.push(streams(almanac.diamond)) }
  if posed.conditions.deviation is :by_card(card) { listed.push(deviations(card)) }
  listed
}

fn streams(diamond: Diamond) -> Listing {
  Listing {
    title: "Tidal streams",
    note: "Rates in knots. Mean ranges: springs {range_text(diamond.spring_range)}, neaps {range_text(diamond.neap_range)}.",
    columns: ["Hour", "Set", "Springs", "Neaps"],
    rows: List.filled_by(diamond.rows.size, i => stream_cells(diamond, i - 6)),
  }
}

fn stream_cells(diamond: Diamond, hour: tides.TidalHour) -> List<Text> {
  row = diamond.row(hour)
  [hour_text(hour), "{bearing_text(row.set)}T", tenths_text(row.springs), tenths_text(row.neaps)]
}

fn deviations(card: Card) -> Listing {
  Listing {
    title: "Deviation card",
    note: "For the steering compass.",
    columns: ["Compass", "Deviation", "Magnetic"],
    rows: card.rows().map(deviation_cells),
  }
}

fn deviation_cells(row: deviation.Row) -> List<Text> {
  [
    heading_text(:compass, row.compass),
    correction_text(row.deviation),
    heading_text(:magnetic, row.magnetic),
  ]
}
