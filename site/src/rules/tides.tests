import ./samples { almanac }

fn leaving(hours: Int, minutes: Int, is_summer_time: Bool = true) -> Almanac {
  Almanac { ..almanac, leaves: Departure { clock: 60 * hours + minutes, is_summer_time } }
}

expect almanac.hour() == 2 and almanac.stream() == Stream { set: 250, rate: 18 }

test "a boundary belongs to the later hour, on both sides of high water" {
  (hours, minutes, hour) = each(
    (12, 44, 1),
    (12, 45, 2),
    (13, 44, 2),
    (13, 45, 3),
    (9, 44, -2),
    (9, 45, -1),
    (10, 44, -1),
    (10, 45, 0),
    (5, 45, -5),
    (16, 44, 5),
  )

  expect leaving(hours, minutes).hour() == hour
}

test "summer time is an hour ahead of UT" {
  expect leaving(12, 45, is_summer_time: false).hour() == 3
}

test "the rate is in proportion to the range, and a half goes up" {
  (range, rate) = each((24, 12), (30, 15), (35, 17), (36, 18), (48, 23))
  expect Almanac { ..almanac, range }.stream() == Stream { set: 250, rate }
}
