// The steering compass's deviation, and how it's read from a card.
import ./bearing { Bearing }
import ./navigation { CompassError }

part proofs/rounding

pub const row_count = 12

// The deviation on every 30° by compass, from north. It changes gently from row to row, so the
// magnetic headings go round in order too.
pub data Card { deviations: [CompassError; 12] } where is_smooth(deviations)

fn is_smooth(deviations: [CompassError; 12]) -> Bool {
  for i in 0..row_count {
    if (deviations[(i + 1) % row_count] - deviations[i]).abs() > 5 { return false }
  }

  true
}

pub data Row { compass: Bearing, deviation: CompassError, magnetic: Bearing }

// The card is entered by whichever heading the navigator has.
pub type Column = compass | magnetic

pub fn Row.heading(self, column: Column) -> Bearing {
  if column == :compass { @compass } else { @magnetic }
}

pub fn Card.row(self, index: Int) -> Row {
  require 0 <= index < row_count
  claim result.compass == 30 * index and result.deviation == @deviations[index]
  claim result.magnetic == (result.compass + result.deviation).floor_mod(360)

  (compass, deviation) = (30 * index, @deviations[index])
  Row { compass, deviation, magnetic: bearing.to_true(compass, deviation) }
}

pub fn Card.rows(self) -> List<Row> { List.filled_by(row_count, index => @row(index)) }

// Where a heading falls on the card. It's `past` degrees on from one row, of the `span` to the
// next.
pub data Reading { from: Row, to: Row, past: Bearing, span: Bearing } where past < span

pub fn Card.read(self, column: Column, heading: Bearing) -> Reading {
  claim never panics
  claim every row in -1..=12 {
    if lies_after(self, column, row, heading) { result.is_from(self, column, row, heading) }
  }

  index = @last_reached(column, heading)
  (from, to) = (@row(index.floor_mod(row_count)), @row((index + 1).floor_mod(row_count)))
  past = bearing.wrap(heading - from.heading(column))
  Reading { from, to, past, span: bearing.wrap(to.heading(column) - from.heading(column)) }
}

// Deviation is under 30°, so a magnetic heading is at most one row from where a compass one would
// be. The row before the first is -1, and the one after the last is 12.
fn Card.last_reached(self, column: Column, heading: Bearing) -> Int {
  claim never panics
  claim -1 <= result <= 12 and lies_after(self, column, result, heading)

  near = heading / 30
  if column == :compass { return near }
  if heading < 30 * near + @deviations[near] { return near - 1 }
  if heading < 30 * (near + 1) + @deviations[(near + 1) % row_count] { near } else { near + 1 }
}

// This is in whole degrees, and a half goes away from zero.
pub fn Reading.deviation(self) -> CompassError {
  claim never panics
  claim is_interpolated(result, @from.deviation, @to.deviation, @past, @span)

  weighted = @from.deviation * (@span - @past) + @to.deviation * @past
  size = (2 * weighted.abs() + @span) / (2 * @span)
  if weighted < 0 { -size } else { size }
}

pub type Deviation = fixed(CompassError) | by_card(Card)

pub fn Deviation.on(self, column: Column, heading: Bearing) -> CompassError {
  claim never panics
  claim if self is :fixed(degrees) { result == degrees }
  claim if self is :by_card(card) { is_read_from(result, card, column, heading) }

  match self {
    :fixed(degrees) => degrees
    :by_card(card) => card.read(column, heading).deviation()
  }
}

// The rows go on past north in both directions, so that every heading lies between two of them.
pub spec fn is_read_from(degrees: Int, card: Card, column: Column, heading: Bearing) -> Bool {
  every row in -1..=12 {
    (from, to) = (listed_heading(card, column, row), listed_heading(card, column, row + 1))
    (first, second) = (listed_deviation(card, row), listed_deviation(card, row + 1))
    if from <= heading < to {
      is_interpolated(degrees, first, second, heading - from, to - from)
    }
  }
}

spec fn listed_deviation(card: Card, row: Int) -> Int { card.deviations[row.floor_mod(12)] }

spec fn listed_heading(card: Card, column: Column, row: Int) -> Int {
  30 * row + if column == :magnetic { listed_deviation(card, row) } else { 0 }
}

spec fn lies_after(card: Card, column: Column, row: Int, heading: Bearing) -> Bool {
  listed_heading(card, column, row) <= heading < listed_heading(card, column, row + 1)
}

spec fn Reading.is_from(self, card: Card, column: Column, row: Int, heading: Bearing) -> Bool {
  @from.deviation == listed_deviation(card, row)
    and @to.deviation == listed_deviation(card, row + 1)
    and @past == heading - listed_heading(card, column, row)
    and @span == listed_heading(card, column, row + 1) - listed_heading(card, column, row)
}

// This is the whole number that's nearest to the straight line's value, with halves away from zero.
spec fn is_interpolated(whole: Int, first: Int, second: Int, past: Int, span: Int) -> Bool {
  opaque

  exact = first * span + (second - first) * past
  excess = 2 * (whole * span - exact)
  if exact >= 0 { -span < excess <= span } else { -span <= excess < span }
}
