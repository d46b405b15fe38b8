import ./samples { card }

fn on(column: Column, heading: Bearing) -> CompassError {
  Deviation.by_card(card).on(column, heading)
}

expect card.rows().map(it => it.magnetic)
  == [358, 31, 64, 96, 126, 155, 182, 209, 236, 264, 294, 325]

test "a half goes away from zero, through north too" {
  expect [15, 45, 345].map(compass => on(:compass, compass)) == [-1, 3, -4]
}

test "a magnetic heading is looked up in the magnetic column" {
  expect [0, 45, 48].map(magnetic => bearing.to_compass(magnetic, on(:magnetic, magnetic)))
    == [2, 43, 45]
}

test "a heading that's on the card has that row's deviation" {
  for row in card.rows() {
    expect on(:compass, row.compass) == row.deviation
    expect on(:magnetic, row.magnetic) == row.deviation
  }
}

type Step = Int where -5 <= it <= 5

// The deviation wanders for half the circle, and comes back by the same steps.
fn card_of(first: Step, steps: [Step; 6]) -> Card {
  var deviations: [CompassError; 12] = [first; 12], east: Int = first
  for i in 1..12 {
    east += if i <= 6 { steps[i - 1] } else { -steps[i - 7] }
    deviations[i] = east.clamp(-20, 20)
  }

  Card { deviations }
}

// This lays the card out three times along a line, so that nothing has to wrap.
fn by_straight_lines(given: Card, column: Column, heading: Bearing) -> F64 {
  points = List.filled_by(36, i => {
    east = given.deviations[i % 12]
    (F64(30 * i - 360 + if column == :magnetic { east } else { 0 }), F64(east))
  })

  next = points.partition_point(it => it.0 <= F64(heading))
  ((x0, y0), (x1, y1)) = (points[next - 1], points[next])
  (y0 + (y1 - y0) * (F64(heading) - x0) / (x1 - x0)).round()
}

test "any card is read as by straight lines, and leaves a right heading at most 1° out" (
  first: Step,
  steps: [Step; 6],
) {
  given = card_of(first, steps)
  read = Deviation.by_card(given)
  for heading in 0..360 {
    for column in Column.all {
      expect F64(read.on(column, heading)) == by_straight_lines(given, column, heading)
    }

    compass = bearing.to_compass(heading, read.on(:magnetic, heading))
    expect bearing.gap(bearing.to_true(compass, read.on(:compass, compass)), heading) <= 1
  }
}
