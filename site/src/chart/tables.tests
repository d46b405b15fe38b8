import ../rules/bearing
import ./chart { chart_count }

// A card that jumped from one row to the next couldn't be made at all.
test "every chart's card rises once and falls once, and goes both east and west" {
  for number in 1..=chart_count {
    listed = card(number).deviations
    steps = List.filled_by(12, i => listed[(i + 1) % 12] - listed[i]).filter(it => it != 0)
    turns =
      List.filled_by(steps.size, i => steps[i] * steps[(i + 1) % steps.size]).count(it => it < 0)
    expect turns == 2 and listed.any(it => it >= 3) and listed.any(it => it <= -3)
  }
}

test "every chart's stream floods and ebbs, and is weaker at neaps" {
  for number in 1..=chart_count {
    invented = diamond(number)
    expect invented.rows.all(row => 0 < row.neaps < row.springs)
    expect invented.rows.any(it => it.springs >= 19) and invented.rows.any(it => it.springs <= 11)
    expect bearing.gap(invented.row(-3).set, invented.row(3).set) > 150
    for hour in -6..=0 {
      (now, later) = (invented.row(hour), invented.row(hour + 6))
      expect bearing.gap(now.set, later.set) > 135 and (now.springs - later.springs).abs() <= 3
    }
  }
}

test "each chart has its own tables" {
  numbers = List.filled_by(100, i => i + 1)
  expect Set.of(numbers.map(it => card(it))).size == 100
  expect Set.of(numbers.map(it => diamond(it))).size == 100
}
